.log { display: flex; flex: 1; flex-direction: column; min-height: 0; overflow: hidden; outline: none; }
h2 { margin: 0; padding: 12px 16px 6px; font-size: 14px; font-weight: 700; }
.opening { padding: 6px 16px 12px; overflow-y: auto; }

ol { margin: 0; padding: 0 6px 6px; overflow-y: auto; list-style: none; }
li { margin: 0; }
button { position: relative; display: grid; justify-content: start; gap: 0; width: 100%; padding: 5px 8px 5px 26px; border-radius: 8px; font-size: 13px; line-height: 1.35; text-align: left; }
button:hover { background: color-mix(in srgb, var(--hue) 14%, transparent); }
button::before { content: ""; position: absolute; top: 9px; left: 10px; width: 9px; height: 9px; border-radius: 50%; background: var(--hue); }
small { color: var(--muted-foreground); font-size: 11px; }
.is-trouble b { color: var(--bad); }
mark { padding: 0 6px; border-radius: 8px; background: var(--primary-text); color: var(--paper); font-weight: 700; }
