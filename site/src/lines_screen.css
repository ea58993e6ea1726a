.line { display: grid; flex: 1; min-width: 0; color: inherit; text-decoration: none }
.line:hover { color: var(--primary-text) }
.line .speech { white-space: normal }
