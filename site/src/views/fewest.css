.fewest {
  display: flex;
  align-items: center;
  gap: 0.7rem;
  min-height: 5.2rem;
  margin: 0 0.75rem 0.75rem;
  padding: 0.5rem 0.75rem;
  border-radius: var(--radius);
  background: color-mix(in srgb, var(--primary) 10%, transparent);
  font-size: 0.85rem;
}

p { flex: 1; margin: 0; }
b { display: block; color: var(--primary-text); font-size: 1.05rem; }
button { flex: none; }
.coarse { display: block; margin-top: 0.2rem; color: var(--caution); }
