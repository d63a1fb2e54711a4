.lines:empty { display: none }
.lines li { flex-wrap: nowrap; gap: .375rem; padding: .375rem 0 }
.lines li > div { flex: 1; min-width: 0; overflow-wrap: anywhere; line-height: 1.25 }
.lines .input { flex: none; width: 7.75rem }
.lines input { min-width: 0; text-align: end }
