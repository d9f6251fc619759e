.steps { display: grid; grid-template-columns: 1fr 1fr; gap: 1rem }

label {
  display: grid;
  grid-template-columns: auto minmax(0, 1fr) 2ch;
  align-items: center;
  gap: 0.6rem;
  color: var(--pale);
  font-weight: 400;
}

input, span { grid-column: auto }
input { width: 100%; min-width: 0 }
span { color: white; font-family: var(--lettering) }
