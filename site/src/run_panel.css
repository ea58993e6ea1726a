p { margin: 0 }
.score { --gap: .25rem .625rem }
.missed { display: grid; gap: .5rem; margin: 0; padding-inline-start: 1.25rem; overflow-wrap: anywhere }
