.welcome { margin: -0.5rem 0; color: var(--muted-foreground); font: italic 0.95rem var(--serif) }
.tools button { padding-inline: 0; font-size: min(0.9375rem, 4.2vw) }

.thumb { min-height: 5.5rem; white-space: normal }
.thumb strong { font: 600 1.9rem/1.1 var(--serif) }
.thumb small { color: inherit; font-size: 0.8125rem; font-weight: 400; opacity: 0.85 }
.thumb:active { translate: 0 2px }

@media (max-height: 30rem) {
  .thumb { min-height: 3.75rem }
}
