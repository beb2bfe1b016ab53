.tools { display: flex; gap: 0.1rem; flex-wrap: nowrap }
.tools > :global(button) { padding-inline: 0.55rem }

/* On a wide screen they're at the foot of the side bar, and have their names. */
@media (min-width: 48rem) {
  .tools { display: grid; grid-template-columns: 1fr 1fr; padding-inline: 0 }
  .tools > :global(button) { justify-content: start; margin: 0 }
}

.finder { display: contents }
