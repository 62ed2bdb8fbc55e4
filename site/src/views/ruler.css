.ruler { position: relative; height: 50px; cursor: ew-resize; touch-action: none; user-select: none; }
.ruler span {
  position: absolute;
  bottom: 0;
  padding: 0 0 2px 5px;
  border-left: 1px solid var(--muted-foreground);
  color: var(--muted-foreground);
  font-size: 11px;
  line-height: 14px;
  white-space: nowrap;
}
