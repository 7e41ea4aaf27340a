.pad { display: none; gap: .6rem; align-self: end }
.left { grid-area: left; justify-self: start }
.right { grid-area: right; justify-self: end }

button {
  width: 4.2rem;
  height: 4.2rem;
  padding: 0;
  border: 0;
  border-radius: 50%;
  background: #fbf1dcd9;
  color: var(--ink);
  box-shadow: 0 3px 10px #0006;
  outline: 1.5px dashed var(--thread);
  outline-offset: -6px;
  touch-action: none;
  -webkit-touch-callout: none;
}

button:active { background: #ecd3a2 }
button :global(svg) { width: 1.8rem; height: 1.8rem }

@media (any-pointer: coarse) { .pad { display: flex } }
