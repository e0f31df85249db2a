.leaf > .finished { position: relative; flex: 1 1 0; min-height: 10rem }
.remark { overflow-wrap: anywhere; text-align: center }

.stamp {
  position: absolute;
  top: 60%;
  left: 50%;
  margin: 0;
  padding: 0.2rem 0.8rem;
  border: 4px double;
  background: var(--background);
  color: var(--red);
  font: 700 1.3rem var(--serif);
  letter-spacing: 0.15em;
  text-transform: uppercase;
  rotate: -7deg;
  translate: -50%;
}
