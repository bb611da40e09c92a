/* The board. It comes after the question, so it never pushes that down. */
.board { margin-top: 1.1rem }
.board h2 { display: flex; align-items: center; gap: 0.4rem; font-size: 1.15rem; font-weight: 800 }

.board ul {
  display: grid;
  grid-template-columns: repeat(auto-fill, minmax(min(19rem, 100%), 1fr));
  gap: 0.75rem;
  margin: 0.7rem 0 0;
  padding: 0;
  list-style: none;
}

.board li {
  display: flex;
  flex-direction: column;
  gap: 0.45rem;
  margin: 0;
  padding: 0.75rem;
  border: 1px solid var(--edge);
  border-radius: 14px;
  background: var(--panel);
  font-size: 0.88rem;
  line-height: 1.35;
  overflow-wrap: anywhere;
}

.board li.ready { border-color: #3fa85a; box-shadow: 0 0 0 1px #3fa85a }

.board header { display: flex; align-items: center; gap: 0.75rem }
.board h3 { font-size: 1.05rem; font-weight: 800 }
.board .backdrop { flex: none; width: 5.5rem; padding: 0; border-bottom-width: 4px; border-radius: 8px }
.board .answers { font-size: 0.8rem }
.board footer { display: flex; flex-wrap: wrap; gap: 0.4rem; margin-top: auto }
.board footer button { max-width: 100%; height: auto; padding-block: 0.35rem; white-space: normal }
.board .script q, .hold .script q { font-size: 0.92rem }

.taken-off {
  display: flex;
  flex-wrap: wrap;
  align-items: center;
  gap: 0.4rem 1rem;
  padding: 0.5rem 0.75rem;
  border: 1px solid var(--edge);
  border-radius: 14px;
  background: var(--panel);
  overflow-wrap: anywhere;
}

.taken-off [role="status"] { font-weight: 600 }
.taken-off .muted { flex-basis: 100%; font-size: 0.88rem }
.board.taken-off footer { margin: 0 }

/* It stays in sight however far the page is scrolled, and what it would cover keeps clear of it. */
.unsaved {
  position: sticky;
  top: 0;
  z-index: 2;
  display: flex;
  align-items: center;
  justify-content: center;
  gap: 0.4rem;
  min-height: 2rem;
  padding-inline: var(--gutter);
  color: white;
  background: #a82b28;
  font-weight: 600;
}

html:has(.unsaved) { scroll-padding-top: 2.5rem }
.unsaved ~ .desk > .facets { top: 2rem; height: calc(100dvh - 2rem) }

.hold {
  display: grid;
  grid-template-columns: minmax(0, 1fr) auto;
  gap: 0.4rem;
  margin-top: auto;
  padding-top: 0.4rem;
}

.hold > * { align-self: end; margin: 0 }
.hold > :is(.script, p) { grid-column: 1 / -1 }
.hold > p { font-size: 0.85rem }
.asking .hold .script { background: var(--panel) }

.busy-mark {
  width: fit-content;
  padding: 0.1rem 0.5rem;
  border-radius: 7px;
  color: white;
  background: light-dark(var(--navy), #4b587c);
  font-size: 0.8rem;
  font-weight: 600;
  overflow-wrap: anywhere;
}

.truck > .busy-mark { margin: 0 0.75rem 0.4rem; padding-inline: 0.5rem }
