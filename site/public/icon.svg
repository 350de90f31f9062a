<svg xmlns="http://www.w3.org/2000/svg" viewBox="0 0 32 32">
  <rect width="32" height="32" rx="7" fill="#f6e8d0"/>
  <path d="M6 26 11 6h15l-5 20Z" fill="none" stroke="#2e2622" stroke-width="3" stroke-linejoin="round"/>
  <path d="M11 6 21 26" stroke="#1f5c99" stroke-width="3" stroke-linecap="round"/>
</svg>
