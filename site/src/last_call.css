.calls { display: flex; flex-wrap: wrap; grid-column: 1 / -1; align-items: baseline; gap: .25rem .75rem }
.calls > p { margin: 0 }
.call-back { white-space: normal }
