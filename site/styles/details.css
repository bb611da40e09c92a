/* An opened truck. */
:root:has(:modal) { overflow: hidden }

dialog.details { width: min(52rem, 100vw - 1rem); max-width: none; background: var(--panel) }
dialog.details[open] { display: grid; gap: 0.7rem; grid-auto-rows: max-content }
.details > * { margin: 0 }
.details > header { display: flex; align-items: center; gap: 0.75rem }
.details h2 { font-size: 1.5rem; font-weight: 800 }
.details .scene { border-radius: 12px }
.details .reasons { font-size: 0.95rem }

.specs { display: flex; flex-wrap: wrap; gap: 1rem 2.5rem; font-size: 0.9rem }
.specs section { flex: 1 1 14rem }
.specs section:first-child { flex: 2 1 22rem }
.specs h3 { font-size: 1.05rem; font-weight: 800 }
.specs h4 { margin: 0.5rem 0 0.15rem; color: var(--muted-foreground); font-size: 0.78rem }
.specs ul { margin: 0; padding: 0; list-style: none }

.limits li { display: flex; align-items: center; gap: 0.5rem; margin: 0.15rem 0 }
.limits svg { flex: none; color: var(--tone) }
.gear li { display: grid; margin-top: 0.5rem }
.gear small { color: var(--muted-foreground); font-size: 0.82rem }
