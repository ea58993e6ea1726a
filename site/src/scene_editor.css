.speech-row { display: flex; flex: 1; align-items: start; gap: .5rem; min-width: 0; padding-block: .375rem }
