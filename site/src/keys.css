.help { width: min(38rem, 100vw - 2rem) }
.help :global(dl.shortcuts) { display: grid; grid-template-columns: repeat(auto-fit, minmax(13rem, 1fr)); column-gap: 2rem }
footer { text-align: end }
