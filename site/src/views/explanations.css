label.explanation { display: flex; align-items: center; min-height: 2.75rem; margin: 0; padding-block: 0.25rem; border-bottom: 1px solid var(--ruling) }
.explanation input { flex: none; margin: 0 }
.explanation span { font: 1.05rem/1.25 var(--serif); overflow-wrap: anywhere }

.remedies { display: grid; gap: 0.5rem; margin-top: 0.75rem }
.remedies button { padding-inline: 0 }
