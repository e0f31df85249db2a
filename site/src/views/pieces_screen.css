.pieces { display: grid; grid-template-columns: repeat(2, minmax(0, 1fr)); gap: 0.6rem; margin: 0; padding: 0; list-style: none; outline: none }
.pieces:empty { display: none }

li { position: relative; margin: 0; border: 1px solid var(--ruling) }
.in-hand { border-color: var(--foreground); box-shadow: 0 0 0 1px var(--foreground) }

.plain { display: grid; grid-template-columns: minmax(0, 1fr); align-content: start; gap: 0; width: 100%; height: 100%; padding: 0.6rem; overflow-wrap: anywhere; text-align: center; white-space: normal }
.sketch { height: 9.5rem }
strong { font: 600 1.15rem/1.3 var(--serif) }
small { color: var(--muted-foreground); font-size: 0.8125rem }
.more { position: absolute; top: 0; right: 0 }
