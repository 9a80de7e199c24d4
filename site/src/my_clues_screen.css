.clue { font-size: 1.1rem }
