.other-names { display: grid; gap: 0.4rem }
.other-names > button { justify-self: start }
.line { display: grid; grid-template-columns: minmax(0, 1fr) 7rem 2.25rem; gap: 0.4rem }
.heads { font-size: 0.875rem; font-weight: 500 }
