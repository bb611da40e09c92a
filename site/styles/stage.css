/* The picture of the call, and the question to ask next. */
.stage {
  grid-area: stage;
  display: grid;
  grid-template-columns: minmax(0, 1fr) minmax(0, max(27rem, 40%));
  gap: 0.75rem;
  padding: var(--gutter) var(--gutter) 0;
}

.overview {
  display: flex;
  flex-direction: column;
  overflow: hidden;
  border: 1px solid var(--edge);
  border-radius: 14px;
}

.overview figcaption {
  display: flex;
  align-items: center;
  justify-content: space-between;
  gap: 0.75rem;
  min-height: 3.6rem;
  padding: 0.4rem 0.9rem;
  color: var(--tone, inherit);
  background: var(--wash, var(--panel));
  font-size: 0.92rem;
}

.prompt {
  display: flex;
  flex-direction: column;
  gap: 0.35rem;
  min-height: 20.5rem;
  padding: 0.85rem 1rem;
  border: 2px solid var(--edge);
  border-radius: 14px;
  background: var(--panel);
  outline: none;
}

.prompt.asking, .facet.suggested { border-color: var(--hazard); background: var(--highlight) }
.prompt h2 { font-size: 1.5rem; font-weight: 800 }
.payoff { font-size: 0.88rem }
.tip { margin-top: auto; font-size: 0.8rem; line-height: 1.35 }

.eyebrow {
  display: flex;
  align-items: center;
  gap: 0.4rem;
  color: light-dark(#7d5000, #ffd375);
  font-size: 0.74rem;
  font-weight: 800;
  letter-spacing: 0.06em;
  text-transform: uppercase;
}

.arranged {
  display: flex;
  align-items: center;
  justify-content: space-between;
  gap: 0.5rem;
  padding: 0.25rem 0.6rem;
  border-radius: 7px;
  color: var(--navy);
  background: var(--hazard);
  font-size: 0.85rem;
}

.arranged button { min-height: 0; color: inherit; font-size: inherit }

.asking .replies { flex: 1 }
.replies { display: flex; flex-wrap: wrap; gap: 0.3rem; margin-block: 0.2rem }
.replies .counts { margin: 0 }

.replies button {
  flex: 1 1 30%;
  flex-direction: column;
  gap: 0.15rem;
  height: auto;
  padding: 0.25rem;
  border: 1px solid color-mix(in srgb, var(--hazard) 55%, transparent);
  background: var(--panel);
  font-size: 0.82rem;
  line-height: 1.2;
  white-space: normal;
}

.replies.ways button { flex-basis: 100%; gap: 0.4rem; padding: 0.8rem; font-size: 0.95rem }
.replies button:enabled:hover { border-color: var(--primary); box-shadow: 0 0 0 1px var(--primary) }
