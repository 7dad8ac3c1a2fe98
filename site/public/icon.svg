<svg xmlns="http://www.w3.org/2000/svg" viewBox="0 0 32 32">
  <rect width="32" height="32" rx="7" fill="#24493d"/>
  <path d="M3 15h11v9H3z" fill="#8fb8c4"/>
  <path d="M5 24l9-14h5l10 14z" fill="#e9dfbd"/>
</svg>
