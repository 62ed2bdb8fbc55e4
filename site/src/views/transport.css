.transport {
  position: sticky;
  bottom: 8px;
  z-index: 10;
  display: flex;
  flex-wrap: wrap;
  align-items: center;
  gap: 4px 20px;
  padding: 8px 14px;
  box-shadow: var(--lifted);
}

.scrubber { flex: 1 1 320px; }
.scrubber input { display: block; width: 100%; margin: 0; }

.buttons { display: flex; align-items: center; gap: 2px; }
.play { width: 100px; min-height: 40px; border-radius: 20px; font-weight: 700; }

.slow-motion {
  position: absolute;
  top: -16px;
  left: 44px;
  display: flex;
  align-items: center;
  gap: 5px;
  padding: 1px 12px;
  border-radius: 12px;
  background: var(--foreground);
  color: var(--paper);
  font-size: 12px;
}

@media (max-width: 900px) {
  .transport { justify-content: space-between; column-gap: 6px; padding-inline: 10px; }
  .scrubber { order: -1; flex-basis: 100%; }
}
