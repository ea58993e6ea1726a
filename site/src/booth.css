.booth {
  display: grid;
  grid-template-columns: minmax(0, 1fr);
  gap: 1rem;
  width: 100%;
  max-width: 44rem;
  margin-inline: auto;
}

h1, p { margin: 0 }
h1 { font-size: clamp(1.25rem, 4vw, 1.75rem) }
.back { display: flex; align-items: center; gap: .375rem; justify-self: start; text-decoration: none }

.cue {
  display: grid;
  gap: .5rem;
  padding: 1.5rem;
  border-radius: calc(var(--radius) * 1.5);
  background: var(--stage);
  color: var(--stage-text);
}

.cue .part { color: var(--limelight) }
.cue .speech { font-size: 1.5rem; line-height: 1.35 }

/* A long prompt fades out behind the field, so that he can see both while he types. */
form {
  position: sticky;
  bottom: 0;
  max-width: none;
  padding-block: .25rem .5rem;
  background: var(--card);
  box-shadow: 0 -.75rem .5rem var(--card);
}

form small { flex: 1 }
textarea { max-height: 25vh }

@media (width < 30rem) {
  .cue .speech { font-size: 1.25rem }
}
