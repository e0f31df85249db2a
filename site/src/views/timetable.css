.lane {
  display: grid;
  grid-template-columns: 4.5rem repeat(10, minmax(0, 1fr));
  border-bottom: 1px solid var(--ruling);
  font-size: 0.8125rem;
  line-height: 1.45rem;
}

.lane > * { overflow: hidden; white-space: nowrap }
.lane span { text-overflow: ellipsis }
.lane b { border-left: 1px solid var(--ruling); text-align: center }
.lane b:first-of-type { background: var(--wash); color: var(--red) }
.numbers { color: var(--muted-foreground); font-size: 0.75rem }
.numbers b { font-weight: 400 }
p { margin-top: 0.5rem }
