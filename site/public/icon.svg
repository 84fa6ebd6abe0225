<svg xmlns="http://www.w3.org/2000/svg" viewBox="0 0 32 32">
  <rect width="32" height="32" rx="7" fill="#e4551a"/>
  <path d="M16 4l8 7v10l-8 7-8-7V11z" fill="#b5d94a" stroke="#211a17" stroke-width="2" stroke-linejoin="round"/>
</svg>
