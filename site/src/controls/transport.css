.transport { display: flex; flex-flow: row nowrap; align-items: center; gap: 0.75rem; padding: 0; border: 0 }
.play { width: 6.2rem; flex: none }
input { flex: 1; min-width: 0 }
