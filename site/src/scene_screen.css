ol { display: grid; gap: .25rem; padding: 0; list-style: none }
li { padding: .75rem; border-radius: var(--radius) }

/* An actor goes over his own lines with a highlighter. */
.mine { background: light-dark(#fdf5d3, #332b12) }

.printed {
  display: grid;
  flex: 1;
  grid-template-columns: 8rem minmax(0, 1fr);
  gap: .25rem 1rem;
  align-items: baseline;
  min-width: 0;
}

.printed p { margin: 0 }
header a { flex: none }
.words { display: grid; gap: .375rem; justify-items: start }

@media (width < 40rem) {
  .printed { grid-template-columns: minmax(0, 1fr) }
}
