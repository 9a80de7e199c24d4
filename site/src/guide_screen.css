.kinds small { white-space: normal }
