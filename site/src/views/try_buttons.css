/* The third keeps its place when it's gone, so that a double click on it can't land on another. */
.try-buttons { display: grid; grid-template-columns: 8fr 9fr 11fr; align-items: start; gap: 4px; margin: 0 -8px 4px; }
button { min-height: 32px; padding: 0 4px; background: color-mix(in srgb, var(--primary) 14%, var(--paper)); color: var(--primary-text); font-size: 13px; font-weight: 700; }
button:hover { background: color-mix(in srgb, var(--primary) 24%, var(--paper)); }
