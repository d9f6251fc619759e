.keepsake { display: flex; flex-wrap: wrap; gap: 0.5rem }
input { flex: 1 1 7rem; width: auto; min-width: 0 }

@media (max-width: 30rem) {
  input { flex-basis: 100% }
  button { flex: auto }
}
