.line { flex-wrap: nowrap; white-space: nowrap }
.line input { flex: none; width: 3.2rem; text-align: end }
.line select { flex: 1; width: 0; min-width: 0 }
.hint.trouble { color: var(--red-pencil) }
