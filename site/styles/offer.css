/* A sentence to read to the caller. */
.script {
  display: grid;
  grid-template-columns: 1fr auto;
  gap: 0.2rem;
  padding: 0.6rem 0.9rem 0.8rem;
  border-radius: 12px;
  background: var(--highlight);
}

.script q { grid-column: 1 / -1; font-size: 1.05rem; line-height: 1.4 }
.board .script q, .hold .script q { font-size: 0.92rem }
.prompt .script { margin-top: auto }
