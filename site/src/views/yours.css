.summary { display: grid; max-width: 14rem }

small { overflow: hidden; text-overflow: ellipsis; white-space: nowrap }

.unreadable { max-width: 19rem; margin: 0; padding: 0.5rem 0.6rem; color: var(--gold) }

.entry { display: grid; grid-template-columns: minmax(0, 1fr) 2.75rem }
.bin { display: flex; margin-inline: auto }

/* These are laid out only as they come near the window. */
.far { content-visibility: auto; contain-intrinsic-height: auto 3.1rem }
.late { display: flex; flex: none; width: 2.7rem; height: 2.7rem }
