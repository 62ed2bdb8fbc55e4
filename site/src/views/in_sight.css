/* The room that a chosen owl and its card need. Most of these lengths allow for the size of something
   that's styled elsewhere, so change them when it changes. test/card_in_sight.mjs tries the result. */
:global(:root) {
  /* How far down the window today's flag reaches, as today.css has it. */
  --flag-room: 28px;

  /* How tall an owl can be under a floating card. It's then at most 50px wide, and is drawn 50 by 44. */
  --owl-height: 44px;

  /* What's shown above an owl if the window has room. That fits the flag and the next ribbon up, which
     lane.css puts at most 71px higher. */
  --owl-headroom: 110px;

  /* The controls reach about 70px up the window, as transport.css has them, and the rest is a gap. */
  --controls-room: 100px;

  /* How much of the bottom of the window a chosen owl has to stay clear of. */
  --covered-height: var(--controls-room);
}

/* An owl is scrolled to with these margins. The top one gives way, so that all three fit the window. */
:global(.owl) {
  scroll-margin-top: min(var(--owl-headroom), 100dvh - var(--covered-height) - var(--owl-height));
  scroll-margin-bottom: var(--covered-height);
}

/* Beside the stage, a card stays between the top of the window and the controls as the page scrolls. */
@media (min-width: 901px) {
  :global(.details.is-inspecting) { position: sticky; top: 8px; max-height: calc(100dvh - var(--controls-room)); }
}

/* Under the story, a card's buttons would be too far below the first lane to be seen with it. */
@media (min-width: 901px) and (max-height: 600px) {
  :global(main:has(.is-inspecting)) { grid-template-areas: "stage details" "story details"; }
}

/* With no room beside the stage, the card floats. From the top down, the window then has the flag, a
   gap, the owl, another gap, the card and the controls. The last three are the covered height. */
@media (max-width: 900px) {
  :global(:root) {
    --gap-over-owl: 8px;
    --gap-over-card: 18px;

    /* The controls take two rows here, and reach up to 116px. */
    --controls-room: 128px;

    /* The card gets whatever the flag and the owl leave, up to a limit. */
    --covered-height: min(520px, 100dvh - var(--flag-room) - var(--gap-over-owl) - var(--owl-height));
  }

  :global(.inspector) {
    position: fixed;
    inset: auto 8px var(--controls-room);
    max-height: calc(var(--covered-height) - var(--gap-over-card) - var(--controls-room));
  }

  /* With the log and the controls, this lets the last lane scroll clear of the tallest card. */
  :global(main:has(.is-inspecting)) { padding-bottom: 48px; }
}
