@import "stet/look";

/* The page is a bound register: blue-black ink on cream paper, with red kept for the margin and
   for whatever is due. Each view's own rules are in the style sheet beside it. */
@palette { color: #1f3350; gray: warm }

:root {
  --serif: "Iowan Old Style", Charter, "Palatino Linotype", "Noto Serif", "Liberation Serif", serif;
  --font-size: 16px;
  --radius: 3px;
  --background: light-dark(#f8f4e9, #181b21);
  --card: var(--background);
  --popover: var(--background);
  --foreground: light-dark(#1a2436, #ebe5d5);
  --desk: light-dark(#28323f, #0c0e11);
  --ruling: light-dark(#d3cab4, #3a3f49);
  --wash: light-dark(#ece5d2, #242932);
  --secondary: var(--wash);
  --primary-text: light-dark(#1f3350, #b4c4dc);
  --red: light-dark(#9c2a20, #f09a8c);
}

body { background: var(--desk) }
button, input, select { min-height: 2.75rem; touch-action: manipulation }
input[type="checkbox"], input[type="radio"] { min-height: 0 }
button.danger { background: var(--red); color: var(--background) }

.desk { display: flex; justify-content: center; height: 100dvh }

@media (min-width: 60rem) and (min-height: 48rem) {
  .desk { padding: max(1rem, 50dvh - 27rem) 1rem }
  .book { padding: 0.25rem 0.75rem }
}

.book {
  display: flex;
  flex: 0 1 34rem;
  flex-direction: column;
  min-width: 0;
  background: var(--background);
  font-variant-numeric: lining-nums tabular-nums;
}

.book main, [role="tabpanel"] { display: flex; flex: 1; flex-direction: column; min-height: 0; padding: 0 }

.masthead { display: flex; align-items: baseline; gap: 0.75rem; padding: 0.6rem 1rem 0; white-space: nowrap }
.piece-name { flex: 1; margin: 0; overflow: hidden; font: 600 1.5rem/1.3 var(--serif); text-overflow: ellipsis }

[role="tablist"] { flex: none; gap: 0; padding-inline: 1rem }
[role="tab"] { flex: 1; justify-content: center; padding-inline: 0 }

.remark { margin: 0; font: italic 1.05rem/1.4 var(--serif) }

/* Every caption is set in the same small capitals, as on a printed form. */
h1, section > h2, section > h3, dt {
  margin: 0;
  color: var(--muted-foreground);
  font: 600 0.6875rem/1.4 var(--font-sans);
  letter-spacing: 0.12em;
  text-transform: uppercase;
}

section > h2, section > h3 { padding-bottom: 0.3rem; border-bottom: 1px solid var(--foreground) }
section > ul { margin: 0; padding: 0; list-style: none; outline: none }

/* A leaf is the part of a screen that scrolls, and the dock stays under the thumb. */
.leaf { display: flex; flex: 1; flex-direction: column; gap: 1rem; padding: 1rem; overflow-y: auto }
.leaf > * { flex: none }

.dock {
  display: flex;
  gap: 0.5rem;
  padding: 0.75rem 1rem max(0.75rem, env(safe-area-inset-bottom));
  border-top: 1px solid var(--ruling);
}

.dock > button { flex-direction: column; gap: 0.15rem; height: auto; padding-inline: 0.5rem }
.dock > .undo { width: 4rem; min-height: 3.25rem; font-size: 0.875rem }
.dock > .primary { flex: 1; min-width: 0 }

.toasts { --toasts-inset: auto 1rem 7.5rem auto }

/* Forms are slips of paper, which lie at the bottom of a phone's screen. */
dialog.slip { width: 32rem; max-width: 100%; max-height: 96dvh; padding: 0.5rem 1rem 1rem }
.slip > header { display: flex; align-items: center; justify-content: space-between; border-bottom: 3px double }
.slip > header h2 { font: 600 1.4rem var(--serif); overflow-wrap: anywhere }
.slip form { display: grid; gap: 0.75rem }
.slip label { gap: 0.2rem 0.5rem; font-size: 0.875rem }
.slip input, .slip select { font-size: 1rem }

.pair, .actions { display: grid; grid-auto-columns: minmax(0, 1fr); grid-auto-flow: column; gap: 0.5rem }
.pair input:not([type="checkbox"]), .pair select { width: 100% }

/* A slip's buttons stay in reach while the rest of it scrolls. */
.actions { position: sticky; bottom: -1rem; margin-bottom: -1rem; padding-block: 0.5rem 1rem; background: var(--background) }

@media (max-width: 34rem) {
  dialog.slip { width: 100%; margin-bottom: 0 }
}

/* A clause is one instruction in a list of them. */
.clause { display: flex; align-items: center; gap: 0.5rem; padding-block: 0.55rem; border-bottom: 1px solid var(--ruling) }
.clause > div { display: grid; flex: 1; min-width: 0; line-height: 1.35; overflow-wrap: anywhere }
.clause strong { font: 600 1.15rem/1.3 var(--serif) }
.clause small { color: var(--muted-foreground); font-size: 0.8125rem }
