<svg xmlns="http://www.w3.org/2000/svg" viewBox="0 0 32 32" fill="none" stroke-width="2">
  <rect width="32" height="32" rx="6" fill="#123763"/>
  <circle cx="12" cy="16" r="8" stroke="#ffd27d"/>
  <circle cx="20" cy="16" r="8" stroke="#ffa9b8"/>
  <path d="M16 8V24" stroke="#fff"/>
</svg>
