.handle {
  position: absolute;
  height: auto;
  min-height: 0;
  aspect-ratio: 1;
  border-radius: 50%;
  translate: -50% -50%;
  cursor: grab;
  touch-action: none;
}

.handle:active { cursor: grabbing }
.voice-call { color: var(--call) }
.voice-answer { color: var(--answer) }
.body { width: 11% }
.start { width: 2.4rem }
.start:hover { background: #ffffff18; box-shadow: 0 0 0 1px currentColor }
