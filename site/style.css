@import "stet/look";

@palette { color: #6b3fd4; gray: warm }

:root {
  --font-sans: ui-rounded, "Nunito", "Segoe UI", Roboto, Helvetica, Arial, sans-serif;
  --radius: 10px;
  --desk: light-dark(#fbf4e8, #17141f);
  --paper: light-dark(#fffefb, #221e2d);
  --line: light-dark(#eadfcd, #38324a);
  --ink: #2a2138;
  --alarm: #e0263c;
  --good: light-dark(#13734a, #6fdca6);
  --uneasy: light-dark(#945200, #ffc764);
  --bad: light-dark(#c2162e, #ff8f9a);
  --lifted: 0 6px 24px #2a213829;
}

html, body { background: var(--desk); }

/* Nothing that shows the season may have a CSS transition or animation. Those run on the viewer's
   clock, so a moment would look different depending on how it was reached. */
.page *, .page ::before, .page ::after { transition: none; }

.site-0 { --hue: #35d0ab; --hue-text: light-dark(#08705a, #6ee7c9); }
.site-1 { --hue: #b495ff; --hue-text: light-dark(#6238c4, #c9b3ff); }
.site-2 { --hue: #56b8ff; --hue-text: light-dark(#0d63a8, #8ccfff); }
.site-3 { --hue: #ff86b8; --hue-text: light-dark(#b32064, #ffa6cb); }
.site-4 { --hue: #ffbb33; --hue-text: light-dark(#8a5a00, #ffd070); }

.toasts { --toasts-inset: auto 1rem 8.5rem auto; }

/* The table's three columns have to fit a phone. */
.comparison :is(th, td) { min-width: 0; padding-right: 0; }
.comparison * { background: none; }

.panel { border: 1px solid var(--line); border-radius: 16px; background: var(--paper); }

.page { display: flex; flex-direction: column; gap: 12px; max-width: 1680px; margin: auto; padding: 12px 20px 8px; }

.masthead { display: flex; flex-wrap: wrap; align-items: center; gap: 8px; }
.masthead hgroup { flex: 1 1 150px; }
.masthead h1 { font-size: clamp(19px, 2.8vw, 28px); font-weight: 800; line-height: 1.15; }
.masthead h1 span { color: var(--primary-text); }
.masthead p { margin: 0; color: var(--muted-foreground); }

main { display: grid; grid-template: "stage story" auto "stage details" 1fr / minmax(0, 1fr) 330px; gap: 12px; }

/* The stage sets the height, and whatever is beside it scrolls. in_sight.css places an open card. */
.details { grid-area: details; display: flex; flex-direction: column; gap: 12px; contain: size; }

@media (min-width: 901px) and (max-height: 840px) {
  .details.is-inspecting .log { display: none; }
}

@media (min-width: 901px) and (max-height: 750px) {
  .page { gap: 6px; padding-top: 6px; }
}

/* On a projector, the stage needs all the width that it can get. */
@media (1024px <= width < 1184px) {
  .page { padding-inline: 8px; }
  .masthead { column-gap: 2px; }
}

@media (max-width: 1250px) {
  .masthead button span { display: none; }
}

@media (max-width: 900px) {
  main { grid-template: "story" "stage" "details" 340px / minmax(0, 1fr); }
}

@media (max-width: 600px) {
  .page { gap: 8px; padding: 10px 8px 0; font-size: 14px; }
  .masthead { column-gap: 0; }
  .masthead p { font-size: 12px; }
  main { gap: 8px; }
}
