<svg xmlns="http://www.w3.org/2000/svg" viewBox="0 0 32 32">
  <rect width="32" height="32" rx="7" fill="#11142a"/>
  <path d="M6 4L10 26M6 10L16 26M6 16L22 26M6 22L28 26" stroke="#f5c26b" stroke-width="1.6" stroke-linecap="round"/>
</svg>
