.repeats { align-self: end; align-items: center; min-height: 2.75rem; padding-left: 0.5rem }
.row { margin-block: -0.5rem }
.preview { display: grid; gap: 0.25rem; padding: 0.6rem 0.75rem; background: var(--wash) }
.preview p { margin: 0; font: 1.05rem/1.35 var(--serif) }
