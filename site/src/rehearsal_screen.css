.rehearsal {
  display: grid;
  grid-template-columns: minmax(0, 1fr);
  gap: 1rem;
  width: 100%;
  max-width: 44rem;
  margin-inline: auto;
}

h1, p { margin: 0 }
h1 { font-size: clamp(1.25rem, 4vw, 1.75rem) }
.back { display: flex; align-items: center; gap: .375rem; justify-self: start; text-decoration: none }
nav { display: flex; flex-wrap: wrap; gap: .5rem }

nav a {
  display: grid;
  place-items: center;
  width: 2rem;
  height: 2rem;
  border: 2px solid var(--fill);
  border-radius: 50%;
  background: color-mix(in srgb, var(--fill) 25%, transparent);
  color: inherit;
  font-size: .8125rem;
  text-decoration: none;
}

nav a[aria-current] { box-shadow: 0 0 0 2px var(--background), 0 0 0 4px var(--foreground) }

.cue {
  display: grid;
  gap: .5rem;
  padding: 1.5rem;
  border-radius: calc(var(--radius) * 1.5);
  background: var(--stage);
  color: var(--stage-text);
}

.cue .part { color: var(--limelight) }
.cue .speech { font-size: 1.5rem; line-height: 1.35 }

.segmented { display: flex; width: 100% }
.segmented button { flex: 1 1 auto; padding-inline: .25rem }

/* The spacing keeps blanks apart, so that they can be counted. */
.prompt { font-size: 1.25rem; letter-spacing: .06em; word-spacing: .2em; user-select: none }

/* A long prompt fades out behind the field, so that he can see both while he types. */
form {
  position: sticky;
  bottom: 0;
  max-width: none;
  padding-block: .25rem .5rem;
  background: var(--card);
  box-shadow: 0 -.75rem .5rem var(--card);
}

/* Below a notice, there's too little room for that. */
.change ~ .card form { position: static }
form small { flex: 1 }
textarea { max-height: 25vh }

.change { padding: 1rem 1.5rem; border: 1px solid var(--warning); border-radius: var(--radius) }

@media (width < 30rem) {
  .segmented button { font-size: .75rem }
  .cue .speech { font-size: 1.25rem }
  .prompt { font-size: 1rem }
}
