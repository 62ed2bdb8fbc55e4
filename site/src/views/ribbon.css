.ribbon {
  position: absolute;
  bottom: calc(var(--floor) + var(--level) * var(--level-height));
  z-index: 2;
  height: var(--ribbon-height);
  font-size: 11px;
  font-weight: 700;
  line-height: var(--ribbon-height);
  white-space: nowrap;
}

/* Candy stripes under a satin sheen, cut to a swallowtail whose tips are the moment of expiry. */
.cloth {
  height: 100%;
  border-radius: 4px 0 0 4px;
  background:
    linear-gradient(#fff5, #fff0 45%, #0000 80%, #0002),
    linear-gradient(to left, var(--hue) 100px, transparent 150px),
    repeating-linear-gradient(115deg, #fff0 0 11px, #fff5 11.5px 18px, #fff0 18.5px),
    var(--hue);
  clip-path: polygon(0 0, 100% 0, calc(100% - 7px) 50%, 100% 100%, 0 100%);
}
.is-spent .cloth { background: color-mix(in srgb, var(--hue) 28%, var(--paper)); }

.roll {
  position: absolute;
  top: 50%;
  right: 0;
  width: calc(12px + var(--rolled-up) * 12px);
  height: 25px;
  translate: 30% -50%;
  border: 1px solid var(--hue-text);
  border-radius: 50% / 4px;
  background: linear-gradient(to right, #0003, #fff8 40%, #0003), var(--hue);
}

.expiry { position: absolute; top: 3px; padding-right: 13px; color: var(--ink); line-height: 12px; }
.is-spent .expiry { color: var(--foreground); font-weight: 400; }

.ending {
  position: absolute;
  bottom: 0;
  left: 100%;
  display: flex;
  align-items: center;
  gap: 6px;
  width: max-content;
  min-height: 100%;
  padding-left: 6px;
  background: var(--wash);
  color: var(--hue-text);
  line-height: 13px;
  white-space: normal;
}
.ending.is-outage { padding: 0; color: var(--bad); }
.gap { flex: none; align-self: end; height: var(--ribbon-height); background: repeating-linear-gradient(135deg, var(--alarm) 0 3px, var(--ink) 3px 5px); }

/* Forced colors take away backgrounds, so these use the theme's own. A spent ribbon is hollow. */
@media (forced-colors: active) {
  .cloth, .expiry, .gap { forced-color-adjust: none; }
  .cloth { background: CanvasText; }
  .expiry { color: Canvas; }
  .is-spent .cloth { border: 1px solid CanvasText; background: Canvas; clip-path: none; }
  .is-spent .expiry { color: CanvasText; }
  .gap { background: repeating-linear-gradient(135deg, var(--alarm) 0 3px, CanvasText 3px 5px); }
}
