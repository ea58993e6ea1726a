.playbills {
  display: grid;
  grid-template-columns: repeat(auto-fill, minmax(min(19rem, 100%), 1fr));
  gap: 1rem;
  padding: 0;
  list-style: none;
}

.playbill {
  display: flex;
  flex-direction: column;
  gap: .75rem;
  height: 100%;
  border-top: 5px solid var(--primary);
  color: inherit;
  text-decoration: none;
}

.playbill:hover { border-color: var(--primary) }
.playbill h2 { font-size: 1.5rem }
.meter { display: grid; gap: .375rem; margin-top: auto }
form { max-width: 28rem }
