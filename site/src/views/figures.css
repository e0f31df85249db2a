.figures {
  display: grid;
  grid-template-columns: 1fr 1fr 1fr;
  gap: 0;
  margin: 0;
  border: 1px solid var(--foreground);
  text-align: center;
}

.figures > div { display: grid; grid-template-rows: auto 1fr; padding: 0.5rem 0.1rem 0.3rem }
.figures > div + div { border-left: 1px solid var(--foreground) }
.figures dt { font-size: min(0.6875rem, 3vw); letter-spacing: 0.06em }
.figures dd { align-self: center; margin: 0; font: 600 clamp(2.4rem, 13vw, 3.4rem) / 1.1 var(--serif) }
.figures .facing { justify-self: center; width: min-content; font-size: 1.5rem; line-height: 1 }

/* The wrong side is printed in reverse, so that the two can be told apart at a glance. */
.facing-wrong, .facing-wrong dt { background: var(--foreground); color: var(--background) }
