/* A column with a long number takes room from the others, and from the names. */
.chart { display: grid; grid-template-columns: minmax(3rem, 4.5rem) repeat(10, minmax(1.1rem, auto)) }

.lane {
  display: grid;
  grid-column: 1 / -1;
  grid-template-columns: subgrid;
  border-bottom: 1px solid var(--ruling);
  font-size: 0.8125rem;
  line-height: 1.45rem;
}

.lane * { overflow: hidden; white-space: nowrap }
.lane > span { text-overflow: ellipsis }

/* Part of a number reads as another number. So one that still doesn't fit wraps out of sight, whole,
   and the mark that it had squeezed to nothing takes its place. The thin space keeps a sliver of the
   mark from showing until then. */
.lane b { display: flex; flex-wrap: wrap; height: 1lh; border-left: 1px solid var(--ruling); text-align: center }
.lane b::before { content: "\2009…"; flex: 1 0 auto; width: 0.1px; overflow: hidden }
.lane b > span { flex: 9999 0 auto; max-width: 100% }

.lane b:first-of-type { background: var(--wash); color: var(--red) }
.numbers { color: var(--muted-foreground); font-size: 0.75rem }
.numbers b { font-weight: 400 }
p { margin-top: 0.5rem }
