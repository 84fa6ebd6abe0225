/* The slider covers its label too, so the whole row can be grabbed. */
.bar {
  --track: linear-gradient(90deg, var(--bar) var(--filled), var(--border) 0);
  position: relative;
  height: 2.3rem;
}

.bar input {
  position: absolute;
  inset: 0;
  width: 100%;
  height: 100%;
  min-height: 0;
  margin: 0;
  padding: 1.2rem 0 0;
  border: 0;
  border-radius: 6px;
  background: none;
  appearance: none;
  cursor: ew-resize;
  touch-action: pan-y;
}

.bar input:focus-visible { outline: 2px solid var(--ring); outline-offset: 2px; }
.bar input:disabled { cursor: default; opacity: 1; }

.bar input::-webkit-slider-runnable-track {
  height: 6px;
  border-radius: 3px;
  background: var(--track);
}

.bar input::-moz-range-track { height: 6px; border-radius: 3px; background: var(--track); }

.bar input::-webkit-slider-thumb {
  width: 16px;
  height: 16px;
  margin-top: -5px;
  border: 4px solid var(--bar);
  border-radius: 50%;
  background: white;
  box-shadow: 0 1px 2px #0004;
  outline: none;
  appearance: none;
}

.bar input::-moz-range-thumb {
  box-sizing: border-box;
  width: 16px;
  height: 16px;
  border: 4px solid var(--bar);
  border-radius: 50%;
  background: white;
}

.bar input:disabled::-webkit-slider-thumb { visibility: hidden; }
.bar input:disabled::-moz-range-thumb { visibility: hidden; }

.caption {
  position: absolute;
  inset: 0 0 auto;
  display: flex;
  align-items: baseline;
  gap: 0.4rem;
  overflow: hidden;
  white-space: nowrap;
  pointer-events: none;
}

.exact {
  display: flex;
  align-items: center;
  gap: 0.25rem;
  margin-inline-start: 0.4rem;
  color: var(--muted-foreground);
}

.exact input {
  width: 3.1rem;
  min-width: calc(4.75ch + 0.5rem + 2px); /* "100.0" fits even in a touch screen's larger type. */
  height: 1.9rem;
  min-height: 0;
  padding: 0 0.25rem;
  border-color: transparent;
  border-radius: 6px;
  background: var(--muted);
  box-shadow: none;
  color: var(--foreground);
  font-weight: 600;
  font-variant-numeric: tabular-nums;
  text-align: end;
}

.exact input:disabled { background: none; opacity: 1; }
.exact input:is(:hover, :focus):enabled { border-color: var(--input); }
.exact input:invalid { border-color: var(--destructive); }
.exact span { width: 0.85rem; }
