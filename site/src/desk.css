.song { display: grid; gap: 0.4rem; margin: 0; padding: 0 }
