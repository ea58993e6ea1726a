p { margin: 0 }
.score { --gap: .25rem .625rem }
.missed ul { display: grid; gap: .5rem; margin: .5rem 0 0; padding-inline-start: 1.25rem; overflow-wrap: anywhere }
