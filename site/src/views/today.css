.today {
  position: absolute;
  inset-block: 7px 0;
  width: 2px;
  margin-left: -1px;
  background: var(--foreground);
  pointer-events: none;
}
.today time {
  position: sticky;
  top: 4px;
  z-index: 4;
  display: block;
  width: 144px;
  translate: -50%;
  border-radius: 12px;
  background: var(--foreground);
  color: var(--paper);
  font-size: 13px;
  font-weight: 700;
  font-variant-numeric: tabular-nums;
  line-height: 24px;
  text-align: center;
  white-space: nowrap;
  cursor: ew-resize;
  pointer-events: auto;
  touch-action: none;
  user-select: none;
}

@media (forced-colors: active) {
  .today { forced-color-adjust: none; background: CanvasText; }
  .today time { background: CanvasText; color: Canvas; }
}
