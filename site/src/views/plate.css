.plate {
  display: grid;
  flex: 0 1 32rem;
  grid-template-rows: minmax(0, 1fr) auto;
  gap: 1rem;
  min-width: 0;
  margin: 0;
  padding: 2.5rem;
  background: var(--background);
  box-shadow: inset 1.25rem 0 1.25rem -1.25rem rgb(0 0 0 / 35%);
}

figcaption { overflow-wrap: anywhere; text-align: center; text-wrap: balance }
