.legend { display: grid; gap: 16px; margin: 0; padding: 0; list-style: none; }
li { display: grid; grid-template-columns: 56px 1fr; align-items: center; gap: 14px; margin: 0; }
p { margin: 0; font-size: 13px; line-height: 1.4; }
