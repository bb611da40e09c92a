/* On a tablet or a phone, the questions move into a sheet. */
.all-questions, .prompt .counts-key { display: none }

dialog.facet-sheet {
  height: 88dvh;
  max-height: none;
  padding: 0;
  /* A choice that gets the focus scrolls clear of the footer. */
  scroll-padding-block: 1rem 5rem;
  background: var(--panel);
}

.facet-sheet .facets { position: static; height: auto; margin: 0; border: 0 }

.facet-sheet > footer {
  position: sticky;
  bottom: 0;
  display: grid;
  justify-content: stretch;
  margin: 0;
  padding: 0.6rem 1rem;
  border-top: 1px solid var(--edge);
  background: var(--panel);
}

@media (width < 72rem) {
  .desk { display: block }
  .desk > .facets, .top-bar p { display: none }
  .all-questions { display: flex; width: calc(100% - 2 * var(--gutter)); margin: 0.75rem var(--gutter) 0 }
  .prompt .counts-key { display: flex; justify-content: center }
  .choice { padding-block: 0.5rem }
}

@media (width < 58rem) {
  .stage { grid-template-columns: minmax(0, 1fr) }
  .prompt { min-height: 0 }
}

@media (width < 48rem) {
  body { --gutter: 0.75rem }
  .top-bar { gap: 0.4rem }
  .top-bar svg { display: none }
  .top-bar h1 { font-size: 1rem; line-height: 1.1 }
  .banner > :first-child { display: none }
  .prompt h2 { font-size: 1.25rem }
}
