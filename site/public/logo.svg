<svg xmlns="http://www.w3.org/2000/svg" viewBox="0 0 32 32" fill="none" stroke-linecap="round" stroke-linejoin="round">
  <rect width="32" height="32" rx="7" fill="#1b2432"/>
  <rect x="9" y="10.5" width="14" height="11" rx="3" fill="#f5a623" opacity=".9"/>
  <path d="M4 6l7 8h10l7-8" stroke="#1b2432" stroke-width="4.5"/>
  <path d="M4 26l7-8h10l7 8" stroke="#1b2432" stroke-width="4.5"/>
  <path d="M4 6l7 8h10l7-8" stroke="#7fb0ff" stroke-width="2.4"/>
  <path d="M4 26l7-8h10l7 8" stroke="#3fd6c0" stroke-width="2.4"/>
</svg>
