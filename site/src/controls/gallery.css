.gallery { display: grid; grid-template-columns: repeat(4, 1fr); gap: 0.5rem }

button {
  display: grid;
  justify-items: center;
  justify-content: stretch;
  gap: 0.1rem;
  padding: 0.35rem 0;
  border: 1px solid var(--rule);
  border-radius: var(--radius);
  color: var(--pale);
  font-size: 0.8rem;
}

button:hover { background: var(--card) }
button[aria-pressed="true"] { border-color: var(--pale); background: var(--muted); color: white }
svg { width: 4.2rem; height: 4.2rem }
svg :global(.lace) { stroke-width: 5 }

@media (max-height: 45rem) {
  svg { width: 2rem; height: 2rem }
}

/* Forced colors leave a stroke alone, and white lace would be lost on a light theme. */
@media (forced-colors: active) {
  svg :global(path) { stroke: currentColor; stroke-opacity: 1 }
  svg :global(.lace) { stroke-width: 7 }
}
