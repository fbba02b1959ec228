form { display: flex; flex-direction: row; align-items: center; gap: 0.5rem; min-width: 0; margin: 0 auto }
label { margin: 0; white-space: nowrap }
input { width: 8rem; min-width: 0; margin: 0 }
button { align-self: center }
