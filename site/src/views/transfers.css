.transfers { display: grid; justify-items: start; gap: .5rem; margin-top: .75rem }
.receipt { margin: 0 }
