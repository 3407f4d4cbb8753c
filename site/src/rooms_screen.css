.loss {
  width: 100%;
  min-width: 4.5rem;
  padding: .55rem;
  border-radius: var(--radius);
  background: color-mix(in oklab, var(--primary) calc(var(--depth) * .5), transparent);
  color: var(--foreground);
  font-weight: 600;
  font-variant-numeric: tabular-nums;
  text-align: center;
  opacity: 1;
}
.loss:enabled:hover { outline: 2px solid var(--primary) }
.loss:disabled { cursor: default }
.unmeasured { border: 1px dashed var(--input); color: var(--muted-foreground); font-weight: 400 }
