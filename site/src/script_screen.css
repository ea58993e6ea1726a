.scene { display: flex; flex: 1; align-items: center; gap: .5rem; min-width: 0 }
.scene-link { flex: 1; min-width: 0; padding-block: .25rem; color: inherit; text-decoration: none }
.scene-link:hover h2 { color: var(--primary-text) }
h2 { margin: 0 }
form { margin-top: 1.5rem }
