.opener { flex: none; flex-direction: column; gap: 0; padding: 0 6px; font-size: 11px; line-height: 14px; }
.opener b { display: flex; align-items: center; gap: 4px; font-size: 14px; line-height: 18px; }
.has-some { background: color-mix(in srgb, var(--primary) 14%, var(--paper)); color: var(--primary-text); }

.try-list { width: 344px; max-width: 100%; padding: 0 14px 14px; background: var(--paper); overscroll-behavior: contain; scroll-padding-top: 56px; }
.try-list::backdrop { background: #2a21381a; backdrop-filter: none; }
header { position: sticky; top: 0; z-index: 5; display: flex; align-items: center; justify-content: space-between; padding-top: 8px; background: var(--paper); }
h2 { margin: 0; font-size: 20px; font-weight: 800; }
h3 { margin: 0 0 4px; font-size: 13px; font-weight: 700; }
small { color: var(--muted-foreground); font-size: 11px; }
p { margin: 0; font-size: 12px; line-height: 1.35; }
.host, .try b { color: var(--hue-text); font-size: 13px; }

ol { margin: 0 0 12px; padding: 0; list-style: none; }
.try { display: flex; align-items: center; margin: 0; padding: 4px 0; border-bottom: 1px solid var(--line); }
.try div { display: flex; flex: 1; flex-wrap: wrap; align-items: baseline; column-gap: 8px; }
.try p { width: 100%; }
.is-trouble p { color: var(--bad); }
