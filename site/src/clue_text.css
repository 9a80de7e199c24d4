/* A mark takes up the room that it needs, so that it keeps clear of the next character. */
.word { margin-inline: 0.06em; padding: 1px 0.08em; border-radius: 3px; background: var(--word-tint); box-decoration-break: clone }
.signal { padding-inline-end: 0.12em; color: var(--primary-text); font-style: italic }
.definition { text-decoration: underline double; text-decoration-thickness: 1px; text-underline-offset: 0.2em }
.enumeration { color: var(--muted-foreground); white-space: nowrap }
mark { padding: 0; border-radius: 0; border-bottom: 0.12em solid; background: none; color: inherit; font-weight: 700 }
