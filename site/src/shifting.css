.line { flex-wrap: nowrap; white-space: nowrap }
.line input { flex: none; width: 3.2rem; text-align: end }
.line select { flex: 1; width: 0; min-width: 0 }

/* A choice such as "Fair Dealer (2) 1" needs more room than one line has. */
.line.long-names { flex-wrap: wrap }
.line.long-names select { flex-basis: 11.5rem }

.hint.trouble { color: var(--red-pencil) }
