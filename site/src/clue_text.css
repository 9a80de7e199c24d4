.word { border-radius: 3px; background: var(--word-tint); box-shadow: 0 0 0 2px var(--word-tint) }
.signal { color: var(--primary-text); font-style: italic }
.definition { text-decoration: underline double; text-decoration-thickness: 1px; text-underline-offset: 0.2em }
.enumeration { color: var(--muted-foreground); white-space: nowrap }
mark { padding: 0; border-radius: 0; border-bottom: 0.12em solid; background: none; color: inherit; font-weight: 700 }
