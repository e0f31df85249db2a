.withdrawn { margin: 0; color: var(--red); font-size: 0.875rem; overflow-wrap: anywhere }
