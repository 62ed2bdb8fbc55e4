.owl {
  --feathers: color-mix(in srgb, var(--hue) 22%, white);
  --lettering: var(--ink);
  position: absolute;
  bottom: calc(var(--floor) + var(--ribbon-height) - 5px + var(--level) * var(--level-height));
  z-index: 2;
  max-width: calc(var(--level-height) * 0.95);
  min-height: 0;
  translate: -50%;
  border-radius: 14px;
  scroll-margin-block: 110px var(--covered-height);
  cursor: pointer;
}
.owl:hover { background: color-mix(in srgb, var(--hue) 35%, transparent); }
.owl[aria-pressed="true"] { z-index: 3; }
.owl[aria-pressed="true"] .body { stroke: var(--primary); stroke-width: 3.5; filter: drop-shadow(0 0 3px var(--primary)); }
.is-airborne { z-index: 3; }
.is-straggling { --feathers: #ffe14d; }
.is-expiring { --feathers: var(--alarm); --lettering: white; }
.is-down { --feathers: #625975; --lettering: white; rotate: 12deg; transform-origin: 65% 100%; }

svg { display: block; width: 100%; height: auto; overflow: visible; stroke-linecap: round; stroke-linejoin: round; }
.body, .wings { fill: var(--feathers); stroke: var(--ink); stroke-width: 1.2; }
.legs { fill: none; stroke: light-dark(var(--ink), #e8770c); stroke-width: 1.4; }
.eye, .file { fill: white; stroke: var(--ink); stroke-width: 0.9; }
.pupil { fill: var(--ink); }
.stroke { fill: none; stroke: var(--ink); stroke-width: 1.5; }
.beak { fill: #ff9417; stroke: var(--ink); stroke-width: 0.6; }

text { fill: var(--lettering); font-size: 10px; text-anchor: middle; user-select: none; }
.name { font-weight: 400; }
.left { font-weight: 700; }
