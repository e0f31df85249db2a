.stepper { display: flex; align-items: center; gap: 0.4rem }
.stepper label { flex: 1; font: 600 1.15rem var(--serif) }
.stepper input { width: 4.5rem; text-align: center }
.stepper button { width: 2.75rem }
input[type="range"] { width: 100%; min-height: 2rem }

/* The height is fixed, so that the slider doesn't move under her finger as the lists change. */
.landing { height: clamp(9rem, 96dvh - 17rem, 24rem); overflow-y: auto }
.details { display: grid; grid-template-columns: minmax(0, 1fr) 6.5rem; gap: 0.75rem }
.remark { margin-top: 0.5rem }
.forgotten { color: var(--red); overflow-wrap: anywhere }
.sketch { height: 13rem; padding-top: 0.75rem }
section { margin-top: 0.75rem }
li { padding-top: 0.2rem; font-size: 0.875rem; line-height: 1.35; overflow-wrap: anywhere }
