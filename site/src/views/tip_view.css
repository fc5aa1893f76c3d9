.tip {
  display: grid;
  grid-template-columns: auto 1fr;
  gap: 6px;
  padding: 5px 8px;
  border-radius: var(--radius);
  background: color-mix(in srgb, var(--tip-text) 9%, transparent);
  color: var(--tip-text);
  font-size: 0.8125rem;
  line-height: 1.3;
  cursor: default;
  outline-offset: -2px;
}

.tip:hover, .tip:focus-within { background: color-mix(in srgb, var(--tip-text) 20%, transparent) }
.tip b { width: 2.3rem }

/* The hidden word has to scroll with the list, or it would stretch the page. */
.tip > span { position: relative }
