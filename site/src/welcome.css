.welcome { display: grid; grid-template-columns: repeat(auto-fit, minmax(min(20rem, 100%), 1fr)); place-content: center; align-items: center; gap: 1.5rem 4rem; max-width: 58rem; min-height: 100dvh; margin-inline: auto; padding: 1.5rem }
h1 { display: flex; align-items: center; gap: .5rem }
h1 :global(svg) { width: 1em; height: 1em; color: var(--primary-text) }
p { font-size: 1.0625rem }
.picture > div { display: grid; grid-template-columns: repeat(4, 1fr); gap: 4px; margin-top: 4px }
.picture span { display: flex; align-items: center; justify-content: center; gap: .25rem; height: 3.25rem; border-radius: var(--radius); font-size: .8125rem; font-weight: 600 }
.picture .untested { background-image: var(--hatching) }
