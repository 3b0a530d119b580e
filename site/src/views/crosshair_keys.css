#crosshair-keys {
  position: absolute;
  top: 4px;
  left: 8px;
  margin-right: 8px;
  padding: 2px 8px;
  border-radius: var(--radius);
  background: var(--background);
  font-size: 0.8rem;
  pointer-events: none;
}

#crosshair-keys:not(:focus) { opacity: 0 }

.crosshair { stroke: white; stroke-width: 45; stroke-linecap: round; pointer-events: none }
.crosshair .shadow { stroke: black; stroke-width: 110 }
