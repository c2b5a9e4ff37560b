header { display: flex; align-items: baseline; justify-content: space-between; margin-bottom: 0.3rem }
h2 { margin: 0; font-size: 1.1rem }
small { color: var(--dim-ink); font-size: 0.75rem }
u { color: var(--ink); text-underline-offset: 0.15em }

.tiles { display: grid; grid-template-columns: repeat(6, 1fr); gap: 0.25rem }

.tile {
  display: grid;
  gap: 0;
  padding: 0.25rem 0 0.3rem;
  border-radius: 0.5rem;
  line-height: 1.15;
  text-align: center;
  background: var(--veil);
}

.tile:hover { background: var(--edge) }
.tile b { color: var(--moonlight); font: 1.1rem / 1.15 var(--font-heading) }
