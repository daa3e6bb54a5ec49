<svg xmlns="http://www.w3.org/2000/svg" viewBox="0 0 32 32">
  <rect width="32" height="32" rx="7" fill="#5d1712"/>
  <rect x="6" y="4" width="9" height="22" rx="2" fill="#e2bd6e"/>
  <rect x="17" y="6" width="9" height="22" rx="2" fill="#bd8f42"/>
</svg>
