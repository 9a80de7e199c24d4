.word { border-radius: 3px; background: var(--word-tint); box-shadow: 0 0 0 2px var(--word-tint) }
.signal { color: var(--primary-text); font-style: italic }
.definition { text-decoration: underline double; text-decoration-thickness: 1px; text-underline-offset: 0.2em }
.enumeration { color: var(--muted-foreground); white-space: nowrap }
