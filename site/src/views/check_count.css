.count { grid-template-columns: minmax(0, 1fr) 6rem; align-items: end }
.count input, .count button, .accept { align-self: end; width: 100% }

.verdict { margin: 0.75rem 0; color: var(--foreground); font: 600 1.2rem/1.3 var(--serif) }
.wrong { color: var(--red) }
.remark { margin-top: 0.75rem }

.untapped, .too-soon { display: flex; align-items: center; gap: 0.5rem; margin: 0 0 0.75rem; color: var(--foreground); font-size: 0.875rem }
.accept { justify-content: center; margin-block: -0.5rem; text-align: center }
