.ticks { display: flex; gap: 1.5rem; margin-block: -0.4rem }
.ticks label { align-content: center; min-height: 2.75rem }
.row { margin-block: -0.5rem }
.preview { display: grid; gap: 0.25rem; padding: 0.6rem 0.75rem; background: var(--wash) }
.preview :global(p) { margin: 0; font: 1.05rem/1.35 var(--serif) }
.preview, .alert { overflow-wrap: anywhere }

/* A refusal goes just above the buttons, where it can't be scrolled out of sight. */
.actions { grid-auto-flow: row }
.alert { margin: 0 }
