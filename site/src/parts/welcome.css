.hero { display: flex; flex-wrap: wrap; align-items: center; justify-content: center; gap: 2.5rem 3.5rem; padding: clamp(1.5rem, 6vw, 4.5rem) clamp(1.25rem, 4.5vw, 3.5rem) }

.pitch { display: grid; flex: 1 1 22rem; gap: 1.25rem }
.pitch > * { margin: 0 }
.pitch h1 { font-size: clamp(1.7rem, 3.4vw, 2.7rem); line-height: 1.12 }
.pitch p { max-width: 30rem; color: var(--muted-foreground); font-size: 1.15em }
.pitch button { padding: 0.7rem 1.1rem; font-size: 1.05em }
.pitch .moon { background: var(--moon); color: var(--night); font-weight: 600 }

figure { display: grid; justify-items: center; gap: 0.9rem; margin: 0 }
figcaption { max-width: 16rem; color: var(--muted-foreground); text-align: center }

.square { display: grid; grid-template-columns: repeat(4, auto); gap: 0.45rem; font-size: 2.2rem }

.promises { display: grid; grid-template-columns: repeat(auto-fit, minmax(14rem, 1fr)); gap: 1.5rem 2.5rem; margin-top: 2.5rem }
.promises :global(svg) { width: 1.6rem; height: 1.6rem; color: var(--primary-text) }
.promises h2 { margin: 0.5rem 0 0.25rem }
.promises p { margin: 0; color: var(--muted-foreground) }

.small-print { margin-top: 2rem; padding-top: 1rem; border-top: 1px solid var(--border) }
