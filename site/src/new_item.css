form { display: flex; flex-flow: row wrap; gap: 0.375rem; max-width: 36rem; margin: 1rem auto 0 }
input { flex: 1 1 14rem; width: auto }
