/* The red line is the margin of the column that's being added up. */
ul, .balance {
  background: linear-gradient(var(--red), var(--red)) right 3.4rem top / 1px 100% no-repeat;
}

/* There's room for three entries, so the buttons below don't move from row to row. */
ul { min-height: 10.5rem }

/* A measurement needs that room, to be in sight on a small phone. */
.due:has(+ :global(.measurements)) ul { min-height: 0 }

li { display: flex; align-items: center; min-height: 3.5rem; border-bottom: 1px solid var(--ruling) }
li > div { display: grid; flex: 1; min-width: 0; padding-block: 0.3rem; overflow-wrap: anywhere }
li small { color: var(--muted-foreground); font-size: 0.8125rem; line-height: 1.3 }
li strong { font: 600 min(1.25rem, 5.4vw) / 1.2 var(--serif) }
li button { margin-right: 0.2rem; padding-inline: 0.4rem; font-size: 0.875rem; text-decoration: underline }
.skipped strong { color: var(--muted-foreground); text-decoration: line-through var(--red) }
.nothing { padding-right: 3.8rem; color: var(--muted-foreground); font: italic 1.05rem var(--serif) }

.change, .count-after { flex: none; min-width: 3.4rem; font: 600 1.25rem var(--serif); text-align: right }
.count-after { font-size: 1.6rem }

.balance {
  display: flex;
  align-items: center;
  justify-content: space-between;
  min-height: 2.6rem;
  margin: -1px 0 0;
  border-top: 1px solid var(--foreground);
  border-bottom: 3px double var(--foreground);
}
