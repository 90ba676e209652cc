.switches {
  position: absolute;
  bottom: 0.5rem;
  left: 0.5rem;
  display: flex;
  flex-wrap: wrap;
  gap: 0.25rem 1rem;
  max-width: calc(100% - 9rem);
  padding: 0.3rem 0.6rem;
  border-radius: var(--radius);
  background: #080c12b0;
}
label { gap: 0.4rem; font-size: 0.8125rem; color: #a9b4c4; cursor: pointer; }

@media (max-width: 700px) {
  .switches {
    bottom: 0.125rem;
    left: 0;
    display: grid;
    grid-template-columns: auto auto;
    gap: 0.25rem 0.5rem;
    zoom: 0.85;
  }
}
