.setup { break-after: avoid; }
.setup th { position: static; background: #e9edf2; color: inherit; font-weight: 700; }
.sequence :global(.unset td) { color: var(--fails); font-weight: 600; }
.sequence :global(:is(th, td)) { white-space: normal; overflow-wrap: anywhere; }
