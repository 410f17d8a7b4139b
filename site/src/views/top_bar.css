.top-bar {
  display: flex;
  flex-wrap: wrap;
  align-items: center;
  gap: 0.4rem;
  margin-bottom: 1rem;
  padding-block: 0.6rem;
  border-bottom: 1px solid var(--border);
}

.name { display: flex; flex: 1 0 auto; align-items: center; gap: 0.55rem; font-weight: 650 }
.name img { width: 1.6rem; height: 1.6rem }
