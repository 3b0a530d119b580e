.sides { display: grid; grid-template-columns: 1fr 1fr; gap: 12px }
.sides input { width: 100% }
.size { white-space: nowrap }
