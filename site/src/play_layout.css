.masthead { display: grid; grid-template-columns: minmax(0, 1fr) auto; gap: 1rem; align-items: start }
nav { grid-column: 1 / -1; display: flex; gap: 1.5rem; border-bottom: 1px solid var(--border) }

nav a {
  margin-bottom: -1px;
  padding-block: .625rem;
  border-bottom: 2px solid transparent;
  color: var(--muted-foreground);
  font-weight: 500;
  text-decoration: none;
}

nav a:hover { color: var(--foreground) }
nav a[aria-current] { border-color: var(--primary-text); color: var(--primary-text) }
