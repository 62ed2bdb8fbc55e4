<svg xmlns="http://www.w3.org/2000/svg" viewBox="0 0 50 50">
  <path d="M0 38h50l-6 6 6 6H0Z" fill="#ff86b8"/>
  <path d="M8 1 15 4Q25 1 35 4L42 1 42 9Q48 16 48 27Q48 38 38 38H12Q2 38 2 27Q2 16 8 9Z" fill="#ffe14d" stroke="#2a2138" stroke-width="2"/>
  <g fill="#2a2138" stroke="#fff" stroke-width="3"><circle cx="17" cy="17" r="6"/><circle cx="33" cy="17" r="6"/></g>
  <path d="M21 24h8l-4 7Z" fill="#e8770c"/>
</svg>
