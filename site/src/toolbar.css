header {
  display: flex;
  flex: none;
  align-items: center;
  gap: 0.25rem;
  min-height: 3.25rem;
  padding: 0 0.75rem 0 1rem;
  border-bottom: 1px solid var(--border);
}
h1 {
  margin: 0 1rem 0 0;
  font: italic 500 1.3rem Georgia, serif;
  letter-spacing: 0;
  white-space: nowrap;
}
button { flex: none; }
.primary { margin-right: 0.375rem; }

/* They wrap, since a row that scrolls sideways can look complete, and a mouse can't move it. */
.patterns {
  display: flex;
  flex: 1;
  flex-wrap: wrap;
  gap: 0.125rem;
  min-width: 0;
  padding: 0.25rem;
}

@media (max-width: 1120px) {
  header { flex-wrap: wrap; gap: 0; min-height: 4.25rem; padding: 0.25rem 0.75rem 0; }
  h1 { flex: 1; margin: 0 0 0 0.25rem; }
  .patterns { flex-basis: 100%; order: 1; }
}

@media (max-width: 700px) {
  header { padding-inline: 0.25rem; }
  h1 { font-size: 1rem; }
  .patterns button { flex-grow: 1; min-height: 0; height: 1.75rem; padding: 0 0.4rem; }
}
