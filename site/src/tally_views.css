.figure { display: inline-flex; flex-wrap: wrap; align-items: center; gap: .15rem .5rem; white-space: nowrap }
