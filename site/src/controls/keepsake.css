.keepsake { display: flex; flex-wrap: wrap; gap: 0.5rem }
input { flex: 1 1 7rem; width: auto; min-width: 0 }
