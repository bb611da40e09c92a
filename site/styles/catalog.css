/* The three groups of cards. */
.group { margin-top: 1.1rem }
.group > header { display: flex; flex-wrap: wrap; align-items: center; gap: 0.1rem 0.75rem; font-size: 0.9rem }
.group h2 { display: flex; align-items: center; gap: 0.4rem; color: var(--tone); font-size: 1.15rem; font-weight: 800 }
.group h2 b { padding: 0 0.55rem; border-radius: 1rem; background: var(--wash) }

.trucks {
  display: grid;
  grid-template-columns: repeat(auto-fill, minmax(min(12.5rem, 45%), 1fr));
  gap: 0.75rem;
  margin: 0.7rem 0 1.75rem;
  padding: 0;
  list-style: none;
}

.truck {
  position: relative;
  margin: 0;
  padding-bottom: 0.75rem;
  overflow: hidden;
  border: 1px solid var(--edge);
  border-radius: 14px;
  background: var(--panel);
}

.truck > :not(.backdrop) { padding-inline: 0.75rem }
.truck > .busy-mark { margin: 0 0.75rem 0.4rem; padding-inline: 0.5rem }
.truck h3 { margin-top: 0.55rem; font-size: 1.05rem; font-weight: 800 }
.truck .role { margin-bottom: 0.4rem; font-size: 0.78rem }

/* The name is the button, and it's stretched over the whole card. */
.truck h3 button { position: static; background: none; font: inherit; outline: none; scale: none; translate: none; transform: none }
.truck h3 button::after { content: ""; position: absolute; inset: 0; z-index: 1; cursor: pointer }
.truck:is(:hover, :has(:focus-visible)) { outline: 2px solid var(--primary) }

@media (prefers-reduced-motion: no-preference) {
  .truck { animation: appear 0.3s ease-out }
  .truck:hover .side-view > g > .wheel { animation: roll 1.6s linear infinite }
}

@keyframes appear { from { opacity: 0.2 } }

.backdrop {
  padding-top: 0.4rem;
  border-bottom: 7px solid light-dark(#8d97ad, #66718c);
  background: color-mix(in oklab, currentColor 18%, light-dark(white, #b4bfd9));
}

.is-ruled_out .backdrop { filter: saturate(0.3); opacity: 0.7 }

.reasons { display: grid; gap: 0.25rem; font-size: 0.83rem; line-height: 1.35 }
.reasons b { color: var(--tone); font-weight: 600 }
