.tools { display: flex }
.tools button { flex: auto; padding-inline: 6px }
.advice { display: flex; align-items: center; gap: 4px; min-height: 2.4rem }
.advice p { flex: 1 }
