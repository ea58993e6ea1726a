.scenes {
  display: grid;
  grid-template-columns: repeat(auto-fill, minmax(min(22rem, 100%), 1fr));
  gap: 1rem;
  padding: 0;
  list-style: none;
}

.scene { display: grid; align-content: start; gap: .75rem; height: 100% }
.scene:hover { border-color: var(--primary) }
h3 { flex: 1; font-size: 1.25rem }
.scene, .stumbles a { color: inherit; text-decoration: none }
.stumbles a { white-space: normal }
.stumbles a:hover { color: var(--primary-text) }

/* A scene is drawn as a cell for each speech, in order. */
.strip { display: grid; grid-template-columns: repeat(auto-fit, minmax(.5rem, 1fr)); gap: 3px }
i { height: 1.25rem; border-radius: 3px; background: var(--fill) }

.legend { --gap: .25rem .875rem }
.legend small { display: flex; align-items: center; gap: .375rem }
.legend i { width: .75rem; height: .75rem }

dl.stats { grid-template-columns: repeat(4, minmax(0, 1fr)) }

@media (width < 40rem) {
  dl.stats { grid-template-columns: repeat(2, minmax(0, 1fr)) }
}
