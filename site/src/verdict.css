.marked { font-size: 1.25rem }
.dropped { --ink: light-dark(#ae1f38, #ff9aa8) }
.added { --ink: light-dark(#1f55a8, #93bbff); margin-inline: .25em }
.changed { --ink: light-dark(#875200, #f0c674) }

.mistake { display: inline-block; max-width: 100%; color: var(--ink); text-align: center }
.mistake small { display: block; color: inherit; font: .6875rem / 1.2 var(--font-sans) }

.mistake :is(b, s) {
  padding-inline: .2em;
  border-radius: .2em;
  background: color-mix(in srgb, var(--ink) 13%, transparent);
}
