.notices {
  display: grid;
  grid-template-columns: repeat(auto-fill, minmax(min(22rem, 100%), 1fr));
  gap: 1rem;
  padding: 0;
  list-style: none;
}

.notice {
  position: relative;
  display: flex;
  flex-direction: column;
  gap: 0.35rem;
  border-top: 3px solid var(--primary);
  overflow-wrap: anywhere;
}

.notice.overdue { border-top-color: var(--destructive) }
.notice:hover { background: var(--muted) }
.notice h2 { font-family: var(--font-reading); font-size: 1.3rem; margin: 0 }
.notice h2 a { color: inherit; text-decoration: none }
.notice .row { margin-top: auto }

/* The title's link covers the whole card. */
.notice h2 a::after { content: ""; position: absolute; inset: 0 }

.excerpt {
  display: -webkit-box;
  -webkit-box-orient: vertical;
  -webkit-line-clamp: 3;
  margin-block: 0.35rem 0.75rem;
  overflow: hidden;
}

.read { display: flex; align-items: center; gap: 0.25rem; font-weight: 600; color: var(--primary-text) }
