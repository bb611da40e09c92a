/* The top bar, the page's columns, and the marks that every part uses. */
body { background: var(--paper) }
h1, h2, h3, p, figure { margin: 0 }
h2[tabindex] { outline: none }

.top-bar {
  display: flex;
  align-items: center;
  gap: 0.75rem;
  padding: 0.7rem var(--gutter) calc(0.7rem + 6px);
  color: white;
  background:
    repeating-linear-gradient(-45deg, var(--hazard) 0 12px, var(--navy) 12px 24px) bottom / 100% 6px no-repeat,
    var(--navy);
}

.top-bar h1 { font-size: 1.4rem; font-weight: 800; color: var(--hazard) }
.top-bar p { color: #cdd5ea }
.top-bar button { flex: none; color: white; background: #ffffff26 }
.top-bar button:enabled:hover { background: #ffffff40 }
.top-bar button:focus-visible { outline-color: var(--hazard) }

.desk {
  display: grid;
  grid-template: "facets stage" auto "facets fleet" 1fr / 21rem minmax(0, 1fr);
}

.fleet { grid-area: fleet; padding: 0 var(--gutter) 3rem; outline: none }

.pill {
  display: inline-flex;
  align-items: center;
  gap: 0.25rem;
  padding: 0.1rem 0.5rem;
  border-radius: 1rem;
  color: var(--tone);
  background: var(--wash);
  font-size: 0.8rem;
  font-weight: 600;
  white-space: nowrap;
}

.busy-mark {
  width: fit-content;
  padding: 0.1rem 0.5rem;
  border-radius: 7px;
  color: white;
  background: light-dark(var(--navy), #4b587c);
  font-size: 0.8rem;
  font-weight: 600;
  overflow-wrap: anywhere;
}

/* A truck that will work, or a held call that has one. */
.is-will_work .truck, .board li.ready { border-color: #3fa85a; box-shadow: 0 0 0 1px #3fa85a }

.counts { display: flex; gap: 2px; margin-inline-start: auto }
.counts-key { display: flex; flex-wrap: wrap; gap: 0.25rem }
.counts-key .pill { padding-inline: 0.35rem; font-size: 0.76rem }

.count {
  position: relative;
  width: 1.7rem;
  border-radius: 5px;
  color: var(--tone);
  background: var(--wash);
  font-size: 0.78rem;
  line-height: 1.3rem;
  text-align: center;
}

.count.zero { background: none; box-shadow: inset 0 0 0 1px var(--wash) }
.count.zero b { font-weight: 400 }
