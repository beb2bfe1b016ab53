.study-cards { display: grid; grid-template-columns: repeat(auto-fill, minmax(min(19rem, 100%), 1fr)); gap: 1rem }

/* The title's link covers the whole card. */
.study-card { position: relative }
.study-card:hover { border-color: var(--ring) }
.study-card h2 a { color: inherit; text-decoration: none }
.study-card h2 a::after { content: ""; position: absolute; inset: 0 }

.study-card progress { width: 100%; margin-top: auto }
.tally { --gap: 0.25rem; justify-content: space-between; font-size: 0.92em }
