.captioned { display: grid; grid-template-columns: 20px minmax(0, 1fr) }
.captions { position: relative; border-right: 1px solid var(--border); user-select: none }

.caption {
  position: absolute;
  left: 50%;
  translate: -50% -50%;
  rotate: -90deg;
  color: var(--ink);
  font-size: 10px;
  font-weight: 600;
  letter-spacing: 0.08em;
  line-height: 1;
}

.key {
  grid-column: 1 / -1;
  margin: 0;
  padding: 0.3rem 0.9rem;
  border-top: 1px solid var(--border);
  font-size: 0.8rem;
}
