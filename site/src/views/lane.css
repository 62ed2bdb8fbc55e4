.lane {
  --level-height: 56px;
  --ribbon-height: 17px;
  --floor: 6px;
  --wash: color-mix(in srgb, var(--hue) 7%, var(--paper));
  position: relative;
  border-top: 1px solid var(--line);
  background: var(--wash);
}
.tracks { position: relative; height: 124px; }

header { position: absolute; top: 9px; left: 14px; }
h2 { margin: 0; color: var(--hue-text); font-size: 15px; font-weight: 700; line-height: 20px; }

/* The ribbons slide past on a narrow stage, so no corner is left free for words. */
.is-narrow header { position: relative; inset: 0; width: 50%; padding: 8px 0 0 10px; }
.is-narrow h2 { font-size: 14px; }
