<svg xmlns="http://www.w3.org/2000/svg" viewBox="0 0 32 32" fill="none" stroke-width="2.5" stroke-linecap="round">
  <rect width="32" height="32" rx="7" fill="#f4ecda"/>
  <circle cx="8.5" cy="22" r="5" stroke="#2b2a33"/>
  <circle cx="23.5" cy="22" r="5" stroke="#2b2a33"/>
  <path d="M13 7a3 3 0 1 1 4 3q-1 .5-1 2M16 16h0" stroke="#0f766e"/>
</svg>
