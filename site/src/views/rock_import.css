.import { width: 42rem; max-width: calc(100vw - 2rem); }
form { max-width: none; }

textarea {
  width: 100%;
  height: 11rem;
  field-sizing: fixed;
  font-family: ui-monospace, monospace;
  font-size: 0.8125rem;
  white-space: pre;
}

.preview { min-height: 2lh; }
p { margin: 0; }
