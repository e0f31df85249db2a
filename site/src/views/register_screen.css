.register { gap: 0.6rem; padding-bottom: 0 }
.register > .lines { flex: 0 1 auto; min-height: 8rem; max-height: 100dvh; overflow-y: auto }
.row, .row small { font-size: 0.8125rem }

.account { display: flex; justify-content: space-between; gap: 0; margin: 0; border-bottom: 3px double; text-align: center }
.account > div { display: block }
.account dt { font-size: min(0.6875rem, 2.7vw); letter-spacing: 0.02em }
.account dd { margin: 0; font: 600 1.7rem/1.4 var(--serif) }

.lines :global(:is(th, td)) { padding: 0.25rem 0.35rem; border-color: var(--ruling); font-size: 0.875rem }
.lines small { color: var(--muted-foreground); font-size: 0.625rem }

/* The table would otherwise keep room for a wide middle column, and scroll sideways on a phone. */
.lines :global(table) { width: 100%; min-width: 0 !important }
.lines :global(td.wrap) { min-width: 0; font-size: 0.8125rem; overflow-wrap: anywhere }
.lines :global(tr > :nth-child(4)) { border-left: 1px solid var(--red) }
.lines :global(td:nth-child(n + 4)), .lines button { font: 600 1.05rem var(--serif) }
.lines button { min-width: 2rem; min-height: 2rem }
.lines p { margin: 0; text-wrap: wrap }
