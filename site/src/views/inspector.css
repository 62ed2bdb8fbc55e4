.inspector { --tone: var(--foreground); padding: 6px 16px 14px; border: 2px solid var(--hue); overflow-y: auto; }
.is-current { --tone: var(--good); }
.is-blocked, .is-straggling { --tone: var(--uneasy); }
.is-expiring, .is-down { --tone: var(--bad); }

header { display: flex; align-items: center; justify-content: space-between; margin-right: -10px; }
h2 { margin: 0; font-size: 18px; font-weight: 800; }
h2 small { color: var(--hue-text); font-size: 12px; }
.to-list { display: none; margin-left: auto; }

.standing { display: flex; align-items: center; justify-content: space-between; margin: 0; color: var(--tone); }
.standing strong { font-size: 22px; font-weight: 800; line-height: 28px; }
.standing strong::first-letter { text-transform: uppercase; }
.standing span { padding: 1px 10px; border: 1px solid; border-radius: 12px; font-size: 12px; font-weight: 700; }
.verdict { margin: 4px 0 8px; line-height: 1.4; }

ol { margin: 0 -8px; padding: 0; list-style: none; }
.check { display: grid; grid-template-columns: 20px 1fr auto; column-gap: 8px; margin: 0; padding: 5px 8px; border-radius: 10px; }
.check em { align-self: center; font-size: 12px; font-style: normal; }
.check small { grid-column: 2 / -1; color: var(--muted-foreground); font-size: 12px; line-height: 1.35; }
.mark { display: grid; place-items: center; width: 20px; height: 20px; border-radius: 50%; color: var(--paper); font-size: 12px; }
.is-done .mark { background: var(--good); }
.is-pending { color: var(--muted-foreground); }
.is-pending .mark { border: 2px dotted var(--muted-foreground); }
.is-missed, .is-failed { background: color-mix(in srgb, var(--alarm) 12%, transparent); color: var(--bad); }
:is(.is-missed, .is-failed) .mark { background: var(--bad); }
.is-due { outline: 2px solid; outline-offset: -2px; color: var(--uneasy); }
.is-due em { font-weight: 700; }
.is-due .mark { border-radius: 4px; background: var(--uneasy); }
:is(.is-due, .is-missed, .is-failed) small { color: var(--foreground); }

dl { display: grid; grid-template-columns: 1fr 1fr; gap: 6px; margin: 8px -8px -6px; }
.held { padding: 5px 10px; border-radius: 10px; background: color-mix(in srgb, var(--hue) 22%, transparent); }
.held.is-old { outline: 1px dashed; outline-offset: -1px; background: none; color: var(--tone); }
dt { color: inherit; font-size: 11px; font-weight: 400; }
dd { margin: 0; font-size: 13px; font-weight: 700; }

/* Beside the stage, only what's under the last try scrolls. A scrollbar down the whole card would
   shift the buttons when that line brought it in. A phone on its side has no room for that. */
@media (width > 900px) and (height > 500px) {
  .inspector { display: flex; flex-direction: column; }
  .findings { margin: 0 -16px -14px; padding: 0 16px 14px; overflow-y: auto; }
}

/* With no room beside the stage, the card floats over it, where in_sight.css puts it. */
@media (max-width: 900px) {
  .inspector {
    z-index: 11;
    max-width: 420px;
    margin-left: auto;
    box-shadow: var(--lifted);
    overscroll-behavior: contain;
  }

  /* The masthead, which has the same button, is usually scrolled out of sight. */
  .to-list { display: flex; }
}

/* A phone on its side has width to spare, so the steps go beside the rest. */
@media (560px <= width <= 900px) and (max-height: 500px) {
  .inspector { display: grid; grid-template: auto auto auto auto 1fr auto / 1fr 1fr; column-gap: 24px; max-width: none; padding-top: 0; }
  .verdict { margin: 0 0 2px; line-height: 1.25; }
  .findings { display: contents; }
  ol { grid-area: 1 / 2 / -1; }
}
