/* Its name goes above the choice, which is what lets it fit beside a phone's other buttons. */
div :global(#knot) {
  flex-direction: column;
  justify-content: center;
  gap: 0;
  min-width: 5.75rem;
  padding: 0 0.6rem;
  line-height: 1.05;
}

.caption { display: flex; align-items: center; gap: 0.15rem; font-size: 0.7rem; color: var(--dim) }
.chosen { font-size: 0.8125rem }

div :global([role="listbox"]) { background: #0c222e }
