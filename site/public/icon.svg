<svg xmlns="http://www.w3.org/2000/svg" viewBox="0 0 32 32">
  <rect width="32" height="32" rx="7" fill="#0a1416"/>
  <path d="M7 8h6M7 14h6M7 19h6M7 25h6M19 11h6M19 19h6M19 23h6" stroke="#96eca0" stroke-width="2.6" stroke-linecap="round"/>
</svg>
