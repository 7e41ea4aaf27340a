.pad { display: none; gap: .6rem; align-self: end; --button-size: 4.2rem }
.left { grid-area: left; justify-self: start }
.right { grid-area: right; justify-self: end }

button {
  width: var(--button-size);
  height: var(--button-size);
  padding: 0;
  border: 0;
  border-radius: 50%;
  background: #fbf1dcd9;
  color: var(--ink);
  box-shadow: 0 3px 10px #0006;
  outline: 1.5px dashed var(--thread);
  outline-offset: -6px;
  touch-action: none;
  -webkit-touch-callout: none;
}

button:active { background: #ecd3a2 }
button :global(svg) { width: 1.8rem; height: 1.8rem }

@media (any-pointer: coarse) { .pad { display: flex } }

/* On a phone that's on its side, the four buttons share what the row of parts leaves. */
@media (max-height: 480px) { .pad { --button-size: clamp(2.75rem, (100vw - 24rem) / 4, 4.2rem) } }
