p { margin: 0; padding: 2px 0; font-size: 13px; line-height: 1.3; }
.is-trouble { color: var(--bad); }
