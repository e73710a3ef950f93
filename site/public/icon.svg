<svg xmlns="http://www.w3.org/2000/svg" viewBox="0 0 32 32" fill="none" stroke-width="3" stroke-linejoin="round">
  <rect width="32" height="32" rx="7" fill="#131226"/>
  <path d="M11 24 20 8 29 24Z" stroke="#e77fe0" opacity=".5"/>
  <path d="M4 24 13 8 22 24Z" stroke="#ffc861"/>
</svg>
