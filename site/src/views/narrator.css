.narrator {
  --tint: var(--primary);
  grid-area: story;
  padding: 8px 16px 10px;
  border-color: color-mix(in srgb, var(--tint) 35%, var(--paper));
  background: color-mix(in srgb, var(--tint) 11%, var(--paper));
}
.is-uneasy { --tint: #ffa600; }
.is-bad { --tint: var(--alarm); }

header { display: flex; align-items: center; margin-right: -8px; }
.place { display: flex; flex: 1; flex-wrap: wrap; column-gap: 6px; line-height: 14px; }
mark { padding: 0 6px; border-radius: 8px; background: var(--foreground); color: var(--paper); font-size: 11px; }
small { font-size: 11px; font-weight: 700; letter-spacing: 0.06em; text-transform: uppercase; }

/* Every chapter gets the same room, so that nothing below it jumps as the story goes on. */
.words { min-height: 116px; }
h2 { margin: 0 0 4px; font-size: 20px; font-weight: 800; line-height: 26px; }
p { margin: 0; font-size: 14px; line-height: 20px; }

footer { display: flex; align-items: center; justify-content: space-between; height: 28px; }
label { font-size: 13px; font-weight: 400; }
.link { font-weight: 700; }

@media (560px <= width <= 900px) {
  .words { min-height: 90px; }
}
