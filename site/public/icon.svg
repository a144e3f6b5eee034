<svg xmlns="http://www.w3.org/2000/svg" viewBox="0 0 32 32" stroke="#3b2616" stroke-linecap="round">
  <path d="M9 14L5 29M23 14l4 15M16 14v11" stroke-width="3.5"/>
  <rect x="2" y="6" width="28" height="10" rx="5" fill="#dda468" stroke-width="1.5"/>
  <circle cx="11" cy="10" r="4" fill="#fff"/>
  <circle cx="21" cy="10" r="4" fill="#fff"/>
  <path d="M11 10.5v0M21 10.5v0" stroke-width="3.5"/>
</svg>
