.lanes {
  --lane-height: 2.6rem;
  display: grid;
  grid-template-columns: 4.2rem minmax(0, 1fr) auto;
  align-items: center;
  font: 0.72rem var(--lettering);
  user-select: none;
}

.voice-call { color: var(--call) }
.voice-answer { color: var(--answer) }
.name { letter-spacing: 0.1em; text-transform: uppercase }
.add { margin-left: 0.5rem }

.lane {
  position: relative;
  height: var(--lane-height);
  background:
    linear-gradient(90deg, var(--rule) 1px, transparent 0) 0 0 / 20% 100%,
    linear-gradient(90deg, #a9cdf212 1px, transparent 0) 0 0 / 5% 100%,
    var(--card);
  box-shadow: 0 0 0 1px var(--rule);
  cursor: copy;
}

.pin, .tie { position: absolute; cursor: ew-resize; touch-action: none; outline-offset: -1px }
.lane:has(.pin:hover) .aimed, .tie:hover { color: white }

.pin {
  top: 0;
  width: 16px;
  height: 72%;
  margin-left: -8px;
  background:
    radial-gradient(circle at 50% 11px, currentColor 5px, transparent 5.7px),
    linear-gradient(currentColor 0 0) 50% 11px / 2px 100% no-repeat;
}

.tie {
  bottom: 0;
  height: 34%;
  background: linear-gradient(currentColor 0 0) 0 2px / 100% 5px no-repeat;
  opacity: 0.75;
}

.scale { position: relative; grid-column: 2; height: 1.1rem; color: var(--pale) }
.scale span { position: absolute; top: 0.25rem; translate: -50% }

.playhead {
  position: absolute;
  bottom: 100%;
  height: calc(2 * var(--lane-height));
  border-left: 1px solid white;
  pointer-events: none;
}

/* Forced colors would remove the gradients, so the lanes take the theme's colors for themselves. */
@media (forced-colors: active) {
  .lane {
    forced-color-adjust: none;
    background: linear-gradient(90deg, CanvasText 1px, transparent 0) 0 0 / 20% 100%, Canvas;
    box-shadow: 0 0 0 1px CanvasText;
    color: CanvasText;
  }

  .pin, .tie { opacity: 1; outline-color: Highlight }
  .lane:has(.pin:hover) .aimed, .tie:hover { color: Highlight }
  .playhead { margin-left: -1px; border-left: 3px solid Highlight }
}
