@import "stet/look";

@palette { color: #4b93e0; buttons: ink }

:root {
  --font-heading: "Iowan Old Style", "Palatino Linotype", Georgia, "Liberation Serif", serif;
  --lettering: Menlo, Consolas, "DejaVu Sans Mono", monospace;
  --radius: 5px;
  --desk: #091a31;
  --pale: #a9cdf2;
  --call: #ffd27d;
  --answer: #ffa9b8;
  --rule: #a9cdf233;
}

/* The look's grays become the blues of a drawing office. */
:root:has(.dark), .dark {
  --background: var(--desk);
  --card: #0f2747;
  --popover: #143459;
  --muted: #143459;
  --secondary: #143459;
  --accent: #1a416f;
  --border: var(--rule);
  --input: #7399c2;
  --muted-foreground: var(--pale);
}

main {
  display: grid;
  grid-template-columns: minmax(0, 1fr);
  gap: 0.75rem;
  max-width: 44rem;
  margin: auto;
  padding: 0.75rem;
}

h1, h2, p { margin: 0 }
small { color: var(--pale); font-size: 0.78rem; line-height: 1.35 }
h1 { font-size: clamp(1.6rem, 2.6vw, 2.3rem); font-style: italic; font-weight: 400; line-height: 1.1 }
header p { margin-top: 0.3rem; color: var(--pale) }

/* A toast in its usual corner would cover the buttons that save. */
.toasts { --toasts-inset: 1rem 1rem auto auto }

.board { position: relative; aspect-ratio: 1040 / 1200; padding: 0; user-select: none }
#sheet { display: block; width: 100%; height: auto; box-shadow: 0 12px 50px #0008 }

/* Every paper is narrower for its height than the blueprint, so it stands in the middle of its place. */
#sheet.print { position: absolute; inset: 0; width: auto; height: 100%; margin: auto }

/* With room for two columns, the sheet is as tall as the window, and the controls are beside it. */
@media (min-width: 46rem) and (orientation: landscape) {
  main {
    grid-template-columns: minmax(0, calc((100dvh - 2rem) * 1040 / 1200)) clamp(22rem, 38vw, 31rem);
    grid-template-rows: auto 1fr;
    justify-content: center;
    column-gap: clamp(1rem, 3vw, 3rem);
    max-width: none;
    padding: 1rem;
  }

  .board { grid-area: 1 / 1 / 3; align-self: start; position: sticky; top: 1rem }
}

.controls, .controls > section { display: grid; grid-template-columns: minmax(0, 1fr); align-content: start }
.controls { container-type: inline-size; gap: clamp(0.7rem, 14vh - 6.5rem, 2.5rem) }
.controls > section { gap: 0.5rem }

h2 {
  display: flex;
  align-items: center;
  gap: 0.75rem;
  color: var(--pale);
  font: 400 0.72rem var(--lettering);
  letter-spacing: 0.16em;
  text-transform: uppercase;
}

h2::after { content: ""; flex: 1; border-top: 1px solid var(--rule) }
.heading { display: flex; align-items: center; gap: 0.25rem }
.heading h2 { flex: 1 }

/* While the print is showing, the browser prints it alone, on one page of its own paper. */
@page a4 { size: 210mm 297mm; margin: 0 }
@page letter { size: 215.9mm 279.4mm; margin: 0 }
@page card { size: 127mm 177.8mm; margin: 0 }

@media print {
  :root:has(.paper-a4) { page: a4 }
  :root:has(.paper-letter) { page: letter }
  :root:has(.paper-card) { page: card }
  :root:has(#sheet.print), main:has(#sheet.print) { background: white }
  main:has(#sheet.print) { display: block; max-width: none; margin: 0; padding: 0 }
  main:has(#sheet.print) > :not(.board) { display: none }
  .board:has(.print) { position: static; aspect-ratio: auto }
  #sheet.print { position: static; height: auto; margin: 0; box-shadow: none }
}
