@import "stet/look";

/* The color of a theater's curtain. */
@palette { color: #9f1d35; gray: warm }

:root {
  --font-script: "Iowan Old Style", "Palatino Linotype", Palatino, Charter, Georgia, serif;
  --font-heading: var(--font-script);
  --learned: light-dark(#2b7a4b, #58b57e);

  /* A dark stage, with a light on it. */
  --stage: radial-gradient(ellipse at 15% -20%, #8c2338, #3a0d18 55%, #21080e);
  --stage-text: #fff6ea;
  --limelight: #f0c674;
}

h1 { font-size: clamp(1.625rem, 4vw, 2.25rem) }
h2 { font-size: 1.4rem }
h2, h3 { font-family: var(--font-script) }
h1, h2, p { overflow-wrap: anywhere }
.shell > main, main:has(.welcome) { max-width: 62rem }
.flow section { border-top: 1px solid var(--border) }
.stats { grid-template-columns: repeat(3, minmax(0, 1fr)) }
.stats > div { display: flex; flex-direction: column; justify-content: space-between; border-top: 0 }
p.alert { max-width: none }
progress::-webkit-progress-value { background: var(--learned) }
progress::-moz-progress-bar { background: var(--learned) }

/* A part's name, as it's set in a printed script. */
.part { color: var(--primary-text); font-size: .75rem; font-weight: 700; letter-spacing: .08em }
.speech { font-family: var(--font-script); font-size: 1.125rem; line-height: 1.5; white-space: pre-wrap }
.direction { color: var(--muted-foreground); font-family: var(--font-script); font-style: italic }

/* How far a speech has got. Badges, bars and links all take their colors from these. */
.is-learned { --fill: var(--learned) }
.is-learning { --fill: light-dark(#dba22e, #e0b354) }
.is-reset { --fill: light-dark(#b4283f, #f07f90) }
.is-unstarted { --fill: light-dark(#d3cdc8, #57504b) }
.is-uncast { --fill: transparent; border: 1px dashed var(--muted-foreground) }

.standing {
  background: color-mix(in srgb, var(--fill) 22%, transparent);
  color: var(--foreground);
  white-space: normal;
}

dialog.roomy { width: 44rem }

.account { display: flex; align-items: center; gap: .5rem; color: inherit; text-decoration: none }

.sign-in { width: 100%; max-width: 24rem; margin-inline: auto }
.signed-out { visibility: hidden }
.sign-in-again { width: 26rem; border: 0; background: none; box-shadow: none }
.sign-in-again[open] { display: grid; gap: 1rem }
.sign-in-again > .row { order: -1 }
.sign-in-again::backdrop { background: var(--background) }
fieldset[name=code] { display: contents }
