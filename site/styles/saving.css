/* The warning that the board isn't saved. It stays in sight however far the page is scrolled, and
   what it would cover keeps clear of it. */
.unsaved {
  position: sticky;
  top: 0;
  z-index: 2;
  display: flex;
  align-items: center;
  justify-content: center;
  gap: 0.4rem;
  min-height: 2rem;
  padding-inline: var(--gutter);
  color: white;
  background: #a82b28;
  font-weight: 600;
}

html:has(.unsaved) { scroll-padding-top: 2.5rem }
.unsaved ~ .desk > .facets { top: 2rem; height: calc(100dvh - 2rem) }
