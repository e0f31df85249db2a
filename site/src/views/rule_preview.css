.caution { color: var(--red) }
