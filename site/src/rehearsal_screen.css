p { margin: 0 }
nav { display: flex; flex-wrap: wrap; gap: .5rem }

nav a {
  display: grid;
  place-items: center;
  width: 2rem;
  height: 2rem;
  border: 2px solid var(--fill);
  border-radius: 50%;
  background: color-mix(in srgb, var(--fill) 25%, transparent);
  color: inherit;
  font-size: .8125rem;
  text-decoration: none;
}

nav a[aria-current] { box-shadow: 0 0 0 2px var(--background), 0 0 0 4px var(--foreground) }

.segmented { display: flex; width: 100% }
.segmented button { flex: 1 1 auto; padding-inline: .25rem }

/* The spacing keeps blanks apart, so that they can be counted. */
.prompt { font-size: 1.25rem; letter-spacing: .06em; word-spacing: .2em; user-select: none }

.change { padding: 1rem 1.5rem; border: 1px solid var(--warning); border-radius: var(--radius) }

/* Below this notice, there's too little room for the field to stay in sight. */
.change ~ :global(.card form) { position: static }

@media (width < 30rem) {
  .segmented button { font-size: .75rem }
  .prompt { font-size: 1rem }
}
