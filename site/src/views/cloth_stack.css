.cloth-row { display: flex; flex: 1; align-items: center; gap: 8px }
.place { width: 4.2rem }
.dye { flex: 1; justify-content: start }
