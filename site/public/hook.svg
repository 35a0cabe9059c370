<svg xmlns="http://www.w3.org/2000/svg" viewBox="0 0 32 32">
  <rect width="32" height="32" rx="7" fill="#f6c026"/>
  <path d="M16 0v7M16 12v3a5.5 5.5 0 1 1-5.5 5.5" fill="none" stroke="#10263d" stroke-width="3" stroke-linecap="round"/>
  <rect x="11" y="5" width="10" height="8" rx="2.5" fill="#10263d"/>
</svg>
