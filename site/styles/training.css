/* A practice call. */
.banner, .caller-says { background: light-dark(#e4ecff, #28365f) }

.banner {
  grid-column: 1 / -1;
  display: flex;
  align-items: center;
  gap: 0.75rem;
  padding: 0.65rem 0.9rem;
  border-radius: 14px;
}

.banner .muted { font-size: 0.83rem }
.banner button { flex: none; background: var(--panel) }

.caller-says { padding: 0.45rem 0.7rem; border-radius: 12px 12px 12px 2px; font-size: 0.92rem; line-height: 1.35 }

.ask { margin: 0 0.35rem 0.3rem; padding: 0; border: 0 }
.ask summary { padding: 0.1rem 0; color: var(--primary-text); font-size: 0.85rem }
.ask p { margin: 0.2rem 0 }
.slip { display: grid; justify-items: start; gap: 0.25rem; font-size: 0.92rem }
