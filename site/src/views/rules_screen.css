li { display: flex; align-items: center; gap: 0.5rem; padding-block: 0.55rem; border-bottom: 1px solid var(--ruling) }
li > div { display: grid; flex: 1; min-width: 0; line-height: 1.35; overflow-wrap: anywhere }
li strong { font: 600 1.15rem/1.3 var(--serif) }
li small { color: var(--muted-foreground); font-size: 0.8125rem }

li > .standing { flex: none; text-align: right }
.standing b { font: 600 1.05rem var(--serif) }
.standing .now { color: var(--red); font-weight: 600 }
