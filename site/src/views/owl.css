.owl {
  position: absolute;
  bottom: calc(var(--perch) + var(--level) * var(--level-height));
  z-index: 2;
  max-width: var(--owl-width);
  min-height: 0;
  translate: -50%;
  border-radius: 14px;
  cursor: pointer;
}
.owl:hover { background: color-mix(in srgb, var(--hue) 35%, transparent); }
.owl[aria-pressed="true"] { --outline: var(--primary); --outline-width: 3; filter: drop-shadow(0 0 3px var(--primary)); }
.is-airborne { z-index: 3; }

/* A hop in the first lane can reach today's flag. */
.is-airborne[aria-pressed="true"] { z-index: 5; }
