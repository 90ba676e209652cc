header {
  display: flex;
  flex: none;
  align-items: center;
  gap: 0.25rem;
  height: 3.25rem;
  padding: 0 0.75rem 0 1rem;
  border-bottom: 1px solid var(--border);
}
h1 {
  margin: 0 1rem 0 0;
  font: italic 500 1.3rem Georgia, serif;
  letter-spacing: 0;
  white-space: nowrap;
}
button { flex: none; }
.primary { margin-right: 0.375rem; }
.patterns {
  display: flex;
  flex: 1;
  gap: 0.125rem;
  min-width: 0;
  padding: 0.25rem;
  overflow-x: auto;
  scrollbar-width: thin;
}

@media (max-width: 700px) {
  header { flex-wrap: wrap; gap: 0; height: auto; padding: 0.25rem 0.5rem 0; }
  h1 { flex: 1; margin: 0; font-size: 1rem; }
  .patterns { flex-basis: 100%; order: 1; }
}
