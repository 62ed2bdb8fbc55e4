.lane {
  /* The five lanes share whatever height the masthead, the ruler and the controls leave. */
  --tracks-height: clamp(104px, (100svh - 215px) / 5, 156px);
  --level-height: calc((var(--tracks-height) - 14px) / 2);
  --owl-width: max(47.5px, var(--level-height));
  --ribbon-height: 17px;
  --floor: 3px;

  /* An owl's feet reach two pixels into its ribbon, and stop short of the date. */
  --perch: calc(var(--floor) + var(--ribbon-height) - 2px);
  --wash: color-mix(in srgb, var(--hue) 7%, var(--paper));
  position: relative;
  border-top: 1px solid var(--line);
  background: var(--wash);
}
.is-failing { --wash: color-mix(in srgb, var(--alarm) 18%, var(--paper)); }
.tracks { position: relative; height: var(--tracks-height); }

header { position: absolute; top: 5px; left: 14px; }
h2 { margin: 0; color: var(--hue-text); font-size: 15px; font-weight: 700; line-height: 20px; }

.renewal { margin: 0; color: var(--muted-foreground); font-size: 12px; line-height: 18px; }
.renewal.is-blocked { color: var(--bad); font-weight: 700; }
.renewal.is-unfinished { color: var(--uneasy); font-weight: 700; }
.renewal.is-finished { color: var(--good); font-weight: 700; }
.renewal.is-finished::before { content: "✓ "; }

.time-left { position: absolute; right: 14px; bottom: 7px; display: flex; gap: 18px; margin: 0; text-align: right; }
dt { color: var(--muted-foreground); font-size: 11px; font-weight: 400; line-height: 14px; }
dd { margin: 0; font-size: 16px; font-weight: 700; font-variant-numeric: tabular-nums; line-height: 19px; }
.is-short dd { color: var(--bad); }

/* On a projector, the figures make way for the words at the end of cdn's old ribbon. */
@media (1024px <= width < 1184px) {
  .time-left { right: 8px; gap: 10px; }
  dd { font-size: 14px; }
}

/* A cross is just over the heads of the owls on the old ribbon, which are less tall than wide. */
.cross {
  position: absolute;
  bottom: calc(var(--perch) + var(--owl-width) * 0.95);
  z-index: 2;
  display: grid;
  place-items: center;
  width: var(--ribbon-height);
  height: var(--ribbon-height);
  translate: -50%;
  border-radius: 50%;
  background: var(--alarm);
  color: white;
  font-size: 12px;
}

@media (forced-colors: active) {
  .cross { border: 1px solid; }
}

/* The ribbons slide past on a narrow stage, so the words need a row of their own. */
.is-narrow { --tracks-height: 112px; --owl-width: 47.5px; display: grid; grid-template-columns: 1fr auto; padding-top: 6px; }
.is-narrow :is(header, .time-left) { position: static; display: block; padding-inline: 10px; }
.is-narrow .time-left div { display: flex; align-items: baseline; justify-content: end; gap: 5px; }
.is-narrow :is(h2, dd) { font-size: 13px; }
.is-narrow .tracks { grid-column: 1 / -1; }
