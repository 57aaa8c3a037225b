<svg xmlns="http://www.w3.org/2000/svg" viewBox="0 0 32 32">
  <rect width="32" height="32" rx="9" fill="#6a3de0"/>
  <path d="M8 10h10M12 16h12M8 22h7" stroke="#fff" stroke-width="4" stroke-linecap="round"/>
</svg>
