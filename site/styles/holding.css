/* The form that puts a call on hold. */
.hold {
  display: grid;
  grid-template-columns: minmax(0, 1fr) auto;
  gap: 0.4rem;
  margin-top: auto;
  padding-top: 0.4rem;
}

.hold > * { align-self: end; margin: 0 }
.hold > :is(.script, p) { grid-column: 1 / -1 }
.hold > p { font-size: 0.85rem }
.asking .hold .script { background: var(--panel) }
