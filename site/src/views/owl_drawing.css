svg {
  --feathers: color-mix(in srgb, var(--hue) 22%, white);
  --lettering: var(--ink);
  display: block;
  width: 100%;
  height: auto;
  overflow: visible;
  stroke-linecap: round;
  stroke-linejoin: round;
}
.feathers-straggling { --feathers: #ffe14d; }
.feathers-expiring { --feathers: var(--alarm); --lettering: white; }
.feathers-down { --feathers: #625975; --lettering: white; rotate: 12deg; transform-origin: 65% 100%; }

.body, .wings { fill: var(--feathers); stroke: var(--outline, var(--ink)); stroke-width: var(--outline-width, 1.2); }
.legs { fill: none; stroke: light-dark(var(--ink), #e8770c); stroke-width: 1.4; }
.eye, .file { fill: white; stroke: var(--ink); stroke-width: 0.9; }
.pupil { fill: var(--ink); }
.stroke { fill: none; stroke: var(--ink); stroke-width: 1.5; }
.beak { fill: #ff9417; stroke: var(--ink); stroke-width: 0.6; }

text { fill: var(--lettering); font-size: 10px; text-anchor: middle; user-select: none; }
.name { font-weight: 400; }
.left { font-weight: 700; }
