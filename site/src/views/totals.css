.totals { display: flex; gap: 6px; margin: 0; }
.totals div {
  display: flex;
  flex: auto;
  flex-direction: column-reverse;
  min-width: 64px;
  padding: 3px 10px 4px;
  border: 1px solid var(--line);
  border-radius: 12px;
  background: var(--paper);
  text-align: center;
}
dt { color: inherit; font-size: 11px; font-weight: 400; line-height: 14px; }
dd { margin: 0; color: inherit; font-size: 22px; font-weight: 800; line-height: 26px; }
.is-good { color: var(--good); }
.is-uneasy { color: var(--uneasy); }
.totals .is-bad { border-color: var(--alarm); background: var(--alarm); color: white; }

@media (max-width: 600px) {
  .totals { width: 100%; }
  .totals div { min-width: 0; padding-inline: 4px; }
}
