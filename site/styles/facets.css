/* The column of questions. */
.desk > .facets { grid-area: facets }

.facets {
  position: sticky;
  top: 0;
  height: 100dvh;
  overflow-y: auto;
  scrollbar-width: thin;
  padding: 1.1rem 0.6rem 4.5rem;
  border-inline-end: 1px solid var(--edge);
  background: var(--panel);
}

.facets > header { display: grid; gap: 0.3rem; padding: 0 0.65rem 0.6rem; font-size: 0.85rem }
.facets h2 { font-size: 1.1rem; font-weight: 800 }

.facet {
  position: relative;
  display: block;
  margin: 0;
  padding: 0.5rem 0.25rem;
  border: 2px solid transparent;
  border-radius: 12px;
  outline: none;
}

/* A floated legend sits inside its fieldset, and not on the border. */
.facet legend {
  float: left;
  display: flex;
  align-items: center;
  gap: 0.5rem;
  width: 100%;
  margin: 0 0 0.3rem;
  padding: 0 3.4rem 0 0.35rem;
  font-size: 0.95rem;
  font-weight: 700;
}

.facet legend ~ * { clear: both }
.facet .corner { position: absolute; top: 0.55rem; right: 0.6rem; min-height: 0; font-size: 0.78rem }

.flag { padding: 0 0.45rem; border-radius: 1rem; color: var(--navy); background: var(--hazard); font-weight: 700 }

.choice {
  display: flex;
  align-items: center;
  gap: 0.5rem;
  padding: 0.2rem 0.35rem;
  border-radius: 7px;
  font-size: 0.9rem;
  font-weight: 400;
  cursor: pointer;
}

.choice input { margin: 0 }
.choice:hover { background: color-mix(in srgb, var(--primary) 7%, transparent) }
.choice:has(:checked) { background: color-mix(in srgb, var(--primary) 14%, transparent); font-weight: 700 }
