/* The board. It comes after the question, so it never pushes that down. */
.board { margin-top: 1.1rem }
.board h2 { display: flex; align-items: center; gap: 0.4rem; font-size: 1.15rem; font-weight: 800 }

.board ul {
  display: grid;
  grid-template-columns: repeat(auto-fill, minmax(min(19rem, 100%), 1fr));
  gap: 0.75rem;
  margin: 0.7rem 0 0;
  padding: 0;
  list-style: none;
}

.board li {
  display: flex;
  flex-direction: column;
  gap: 0.45rem;
  margin: 0;
  padding: 0.75rem;
  border: 1px solid var(--edge);
  border-radius: 14px;
  background: var(--panel);
  font-size: 0.88rem;
  line-height: 1.35;
  overflow-wrap: anywhere;
}

.board header { display: flex; align-items: center; gap: 0.75rem }
.board h3 { font-size: 1.05rem; font-weight: 800 }
.board .backdrop { flex: none; width: 5.5rem; padding: 0; border-bottom-width: 4px; border-radius: 8px }
.board .answers { font-size: 0.8rem }
.board footer { display: flex; flex-wrap: wrap; gap: 0.4rem; margin-top: auto }
.board footer button { max-width: 100%; height: auto; padding-block: 0.35rem; white-space: normal }

.taken-off {
  display: flex;
  flex-wrap: wrap;
  align-items: center;
  gap: 0.4rem 1rem;
  padding: 0.5rem 0.75rem;
  border: 1px solid var(--edge);
  border-radius: 14px;
  background: var(--panel);
  overflow-wrap: anywhere;
}

.taken-off [role="status"] { font-weight: 600 }
.taken-off .muted { flex-basis: 100%; font-size: 0.88rem }
.board.taken-off footer { margin: 0 }
