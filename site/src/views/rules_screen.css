.clause > .standing { flex: none; max-width: 6rem; text-align: right }
.standing b { font: 600 1.05rem var(--serif) }
.standing .now { color: var(--red); font-weight: 600 }
.outlook { overflow-wrap: anywhere }
