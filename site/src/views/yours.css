.summary { display: grid; max-width: 14rem }

small { overflow: hidden; text-overflow: ellipsis; white-space: nowrap }

.entry { display: grid; grid-template-columns: minmax(0, 1fr) 2.75rem }
.bin { display: flex; margin-inline: auto }
