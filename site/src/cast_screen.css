.columns { --column-width: 19rem }
.columns > section { padding-top: 0; border-top: 0 }
.casting { display: grid; grid-template-columns: repeat(auto-fit, minmax(12rem, 1fr)) }
.join-code { font: 600 1.5rem ui-monospace, "Liberation Mono", monospace; letter-spacing: .08em }
