.line { display: grid; flex: 1; min-width: 0; color: inherit; text-decoration: none }
.line:hover { color: var(--primary-text) }
.line .speech { white-space: normal }

/* On a phone the cue has a row to itself, over its badges and button. */
@media (width < 40rem) {
  li { flex-wrap: wrap; row-gap: .375rem }
  .line { flex-basis: 100% }
}
