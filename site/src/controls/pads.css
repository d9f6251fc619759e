.pads { --voice: var(--pale); display: grid; grid-template-columns: 2fr 1fr 2fr; gap: 0.5rem }

.pads button {
  display: grid;
  place-content: center;
  justify-items: center;
  gap: 0.15rem;
  height: clamp(4.4rem, 9vh, 6.5rem);
  border: 1px solid var(--voice);
  border-radius: var(--radius);
  background: repeating-radial-gradient(
    circle at var(--source, 50%) 50%,
    transparent 0 15px,
    color-mix(in srgb, var(--voice) 20%, transparent) 16px,
    transparent 17px
  );
  color: var(--voice);
  font: italic 1.45rem/1.1 var(--font-heading);
  touch-action: none;
  user-select: none;
  transition: background-color 0.35s;
}

.pad-call { --voice: var(--call); --source: 0% }
.pad-answer { --voice: var(--answer); --source: 100% }
.pads button:hover { background-color: var(--card) }
.pads button:active { background-color: color-mix(in srgb, var(--voice) 30%, transparent); transition: none }

kbd { background: var(--desk); padding: 0 0.35rem; color: inherit; font: 0.7rem/1.5 var(--lettering) }
@media (hover: none) { kbd { display: none } }

/* Two lines are kept for it, so that nothing below moves when its words change. */
p { min-height: 2.6em; line-height: 1.3 }
