.transport {
  position: sticky;
  bottom: 8px;
  z-index: 10;
  display: flex;
  flex-wrap: wrap;
  align-items: center;
  gap: 4px 20px;
  padding: 8px 14px;
  box-shadow: var(--lifted);
}

.scrubber { flex: 1 1 320px; }
.scrubber input { display: block; width: 100%; margin: 0; }

/* The margin is half of the slider's thumb, so that each mark lines up with it. */
.chapters { position: relative; height: 20px; margin: -2px 8px 0; }
.chapters button {
  position: absolute;
  display: block;
  width: 20px;
  min-height: 0;
  translate: -50%;
  border-radius: 50%;
  background: var(--line);
  font-size: 10px;
  font-weight: 700;
  line-height: 20px;
  text-align: center;
}
.chapters .is-uneasy { background: #ffc53d; color: var(--ink); }
.chapters .is-bad { z-index: 1; background: var(--alarm); color: white; }
.chapters [aria-current] { box-shadow: 0 0 0 2px var(--primary); }

.buttons { display: flex; align-items: center; gap: 2px; }
.play { width: 100px; min-height: 40px; border-radius: 20px; font-weight: 700; }

.slow-motion {
  position: absolute;
  top: -16px;
  left: 44px;
  display: flex;
  align-items: center;
  gap: 5px;
  padding: 1px 12px;
  border-radius: 12px;
  background: var(--foreground);
  color: var(--paper);
  font-size: 12px;
}

@media (max-width: 900px) {
  .transport { justify-content: space-between; column-gap: 6px; padding-inline: 10px; }
  .scrubber { order: -1; flex-basis: 100%; }
}

@media (max-width: 600px) {
  .transport { bottom: 0; column-gap: 0; margin-inline: -8px; padding-inline: 8px; border-radius: 16px 16px 0 0; }
  .chapters .is-calm { display: none; }
  .buttons { gap: 0; }
  .play { width: 86px; padding: 0; font-size: 14px; }
  .segmented button { min-width: 0; width: clamp(28px, 9vw, 44px); padding: 0; font-size: 13px; }
}
