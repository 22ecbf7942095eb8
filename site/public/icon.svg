<svg xmlns="http://www.w3.org/2000/svg" viewBox="0 0 32 32">
  <rect width="32" height="32" rx="7" fill="#ecdfc3"/>
  <path d="M12 24.5a9.4 9.4 0 1 1 6 .7" fill="none" stroke="#2c4a72" stroke-width="4.5" stroke-linecap="round"/>
</svg>
