<svg xmlns="http://www.w3.org/2000/svg" viewBox="0 0 32 32" fill="none" stroke-width="2" stroke-linejoin="round">
  <rect width="32" height="32" rx="6" fill="#0b0e14"/>
  <path d="M5 12l7-7M20 12l7-7M5 27l7-7M20 27l7-7" stroke="#9aa0a8"/>
  <path d="M12 5h15v15H12z" stroke="#5cbcff"/>
  <path d="M5 12h15v15H5z" stroke="#eba345"/>
</svg>
