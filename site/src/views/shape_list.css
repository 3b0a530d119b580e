.shapes { display: flex; flex-wrap: wrap; gap: 6px; margin: 0; padding: 0; list-style: none }
.shapes li { max-width: 100%; margin: 0 }
.shapes button { max-width: 100%; overflow: hidden }
svg { flex: none; width: 18px; height: 18px; border-radius: 50%; outline: 1px solid var(--outline) }
