.guide { width: 760px; max-width: calc(100vw - 16px); background: var(--paper); }
header { display: flex; align-items: center; justify-content: space-between; }
h2 { margin: 0; font-size: 20px; font-weight: 800; }
h3 { margin: 0 0 10px; color: var(--primary-text); font-weight: 700; }
.halves { display: grid; grid-template-columns: repeat(auto-fit, minmax(240px, 1fr)); gap: 32px; }
p { margin: 10px 0 6px; }
