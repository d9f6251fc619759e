.sizing { display: flex; flex-wrap: wrap; align-content: space-between; justify-content: space-between; column-gap: 1rem; height: 8.25rem }
.sizing > button { flex: auto }
.width { display: flex; flex-basis: 100%; align-items: center; gap: 0.4rem }
label { color: var(--pale); font-weight: 400 }
input { flex: 1; min-width: 0 }
span { width: 6ch; color: white; font-family: var(--lettering); text-align: end; white-space: nowrap }

/* With room for the button beside the width, two rows are enough. */
@container (min-width: 28rem) {
  .sizing { height: 5.5rem }
  .sizing > button { flex: none }
  .width { flex: 1 1 calc(100% - 11rem); min-width: 0 }
}
