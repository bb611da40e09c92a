/* The question to ask next. */
.stage {
  grid-area: stage;
  display: grid;
  grid-template-columns: minmax(0, 1fr) minmax(0, 31rem);
  gap: 0.75rem;
  padding: 1.25rem 1.25rem 0;
}

.prompt {
  display: flex;
  flex-direction: column;
  gap: 0.35rem;
  min-height: 19.5rem;
  padding: 0.85rem 1rem;
  border: 2px solid var(--edge);
  border-radius: 14px;
  background: var(--panel);
  outline: none;
}

.prompt.asking, .facet.suggested { border-color: var(--hazard); background: var(--highlight) }
.prompt h2 { font-size: 1.5rem; font-weight: 800 }
.payoff { font-size: 0.88rem }
.tip { margin-top: auto; font-size: 0.8rem; line-height: 1.35 }

.eyebrow {
  display: flex;
  align-items: center;
  gap: 0.4rem;
  color: light-dark(#7d5000, #ffd375);
  font-size: 0.74rem;
  font-weight: 800;
  letter-spacing: 0.06em;
  text-transform: uppercase;
}

.replies { display: grid; grid-template-columns: repeat(auto-fit, minmax(13.5rem, 1fr)); gap: 0.3rem; margin-block: 0.25rem }
.replies button { gap: 0.2rem; padding-inline: 0.55rem 0.35rem; font-size: 0.84rem; white-space: nowrap }
