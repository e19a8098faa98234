<svg xmlns="http://www.w3.org/2000/svg" viewBox="0 0 32 32">
  <rect width="32" height="32" rx="8" fill="#12343b"/>
  <g fill="none" stroke-width="3" stroke-linecap="round">
    <path d="M6 8c9 0 7 8 16 8" stroke="#3cc4cf"/>
    <path d="M6 24c9 0 7-8 16-8" stroke="#f5ad42"/>
    <path d="M6 16h16" stroke="#b19cf7"/>
  </g>
  <circle cx="23" cy="16" r="4" fill="#fff"/>
</svg>
