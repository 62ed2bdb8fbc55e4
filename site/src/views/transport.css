.transport {
  position: sticky;
  bottom: 8px;
  z-index: 10;
  display: flex;
  flex-wrap: wrap;
  align-items: center;
  gap: 4px 20px;
  padding: 8px 14px;
  box-shadow: var(--lifted);
}

.scrubber { flex: 1 1 320px; }
.scrubber input { display: block; width: 100%; margin: 0; }
