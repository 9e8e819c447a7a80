:global(dl.shortcuts) { display: block; columns: 2 12rem; column-gap: 2rem }
footer { text-align: end }
