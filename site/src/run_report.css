.cards { display: grid; grid-template-columns: repeat(auto-fill, minmax(min(22rem, 100%), 1fr)); gap: 1rem }
.scene-runs { display: grid; align-content: start; gap: .25rem }
h3, p, ul { margin: 0 }
h3 { flex: 1; font-size: 1.25rem }
.runner { display: grid; flex: 1; gap: .25rem; min-width: 0 }
.trouble { --gap: .25rem .5rem }
.speech { font-size: 1rem; white-space: normal }
