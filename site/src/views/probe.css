.probe {
  position: absolute;
  bottom: 4px;
  left: 8px;
  display: flex;
  align-items: center;
  gap: 6px;
  margin: 0;
  padding: 2px 8px;
  border-radius: var(--radius);
  background: var(--background);
  box-shadow: 0 1px 4px rgb(0 0 0 / 0.3);
  font-size: 0.8rem;
  pointer-events: none;
}
