<svg xmlns="http://www.w3.org/2000/svg" viewBox="0 0 32 32">
  <rect width="32" height="32" rx="7" fill="#7d1c33"/>
  <g fill="#58c2b8"><circle cx="10.5" cy="12" r="5"/><path d="M2 28q0-10 7-10t6 10z"/></g>
  <g fill="#f59c7a"><circle cx="21.5" cy="12" r="5"/><path d="M30 28q0-10-7-10t-6 10z"/></g>
</svg>
