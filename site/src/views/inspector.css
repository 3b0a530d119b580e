.inspector { display: grid; gap: 12px }
.heading { display: flex; gap: 6px }

.rows { display: grid; gap: 5px }
.band { display: flex; align-items: center; gap: 4px; min-height: 28px }

.picker { display: flex; flex: none; gap: 3px; width: 147px }

.picker button {
  display: grid;
  place-items: center;
  width: 26px;
  height: 26px;
  min-height: 0;
  border-radius: 4px;
  box-shadow: inset 0 0 0 1px var(--outline);
  color: white;
}

.picker .on-light { color: black }
.picker [aria-pressed="false"] { scale: 0.75 }

.setting > span:first-child { flex: none; width: 151px }
.setting { display: flex; gap: 0; align-items: center; min-height: 28px; font-weight: 400 }
.setting select { flex: 1; width: 0; min-height: 0; padding-block: 3px }
.commands { display: flex; flex-wrap: wrap; gap: 4px }
.commands button { flex: auto }
