.try-buttons { display: flex; flex-wrap: wrap; align-items: start; gap: 4px; margin: 0 -8px 4px; }
button { flex: auto; min-height: 32px; padding: 0 6px; background: color-mix(in srgb, var(--primary) 14%, var(--paper)); color: var(--primary-text); font-size: 13px; font-weight: 700; }
button:hover { background: color-mix(in srgb, var(--primary) 24%, var(--paper)); }
