<svg xmlns="http://www.w3.org/2000/svg" viewBox="0 0 32 32">
  <rect width="32" height="32" rx="8" fill="#1d5c96"/>
  <path d="M12.500 5h7v5l3 5v10a2 2 0 0 1-2 2h-9a2 2 0 0 1-2-2V15l3-5z" fill="#fff"/>
</svg>
