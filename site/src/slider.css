.tension { display: flex; align-items: center; gap: 0.6rem; color: var(--muted-foreground) }
.tension input { width: 9rem }
