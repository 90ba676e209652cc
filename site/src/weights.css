.weights, label { display: flex; align-items: center; }
.weights { flex-basis: 100%; flex-wrap: wrap; gap: 0.25rem 0.4rem; }
.weights label { gap: 0.2rem; line-height: 1; }
.weights input { width: 2.75rem; min-height: 0; height: 1.75rem; padding: 0 0 0 0.3rem; }

/* With each letter above its field, eight weights still fit in a row. */
@container (max-width: 37rem) {
  .weights { align-items: end; gap: 0.25rem 2px; }
  .weights > span { margin-right: 0.2rem; line-height: 1.75rem; }
  .weights label { flex: 1 0 2.25rem; flex-direction: column; gap: 0; max-width: 3rem; }
  .weights input { width: 100%; }
}
