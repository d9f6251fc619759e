.sizing { display: flex; flex-wrap: wrap; align-content: space-between; justify-content: space-between; height: 5.5rem }
.width { display: flex; flex-basis: 100%; align-items: center; gap: 0.4rem }
label { color: var(--pale); font-weight: 400 }
input { flex: 1; min-width: 0 }
span { width: 6ch; color: white; font-family: var(--lettering); text-align: end; white-space: nowrap }
