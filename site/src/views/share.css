textarea {
  resize: none;
  font-family: var(--typewriter);
  word-break: break-all;
}

/* This keeps a line free for the answer to Copy. */
[role="status"] {
  min-height: 1lh;
  font-weight: 700;
}
