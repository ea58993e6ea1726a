.welcome {
  display: grid;
  grid-template-columns: repeat(auto-fit, minmax(min(20rem, 100%), 1fr));
  gap: 2rem;
  align-items: center;
  max-width: 60rem;
  margin: 5vh auto;
  padding-inline: 1rem;
}

.poster {
  display: grid;
  gap: 1.25rem;
  padding: clamp(1.5rem, 5vw, 3rem);
  border-radius: calc(var(--radius) * 2);
  background: var(--stage);
  color: var(--stage-text);
}

.poster :global(svg) { width: 3rem; height: 3rem; color: var(--limelight) }
h1, p { margin: 0 }
h1 { color: inherit; font-size: 2.75rem }
.speech { color: var(--limelight); letter-spacing: .06em }
