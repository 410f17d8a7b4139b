.top-bar {
  display: flex;
  flex-wrap: wrap;
  align-items: center;
  gap: 0.4rem;
  margin-bottom: 1rem;
  padding-block: 0.6rem;
  border-bottom: 1px solid var(--border);
}

.name { display: flex; flex: 1 0 auto; align-items: center; gap: 0.55rem; font-weight: 650 }
.name img { width: 1.6rem; height: 1.6rem }
.tools { display: flex; flex-wrap: wrap; gap: 0.25rem }

/* On a phone these buttons show just their icons, and screen readers still get the words. */
@media (width < 44rem) {
  .tools { flex: 1 0 100%; justify-content: space-between; gap: 0 }
  button span { position: absolute; width: 1px; height: 1px; overflow: hidden; clip-path: inset(50%) }
}
