<svg xmlns="http://www.w3.org/2000/svg" viewBox="0 0 32 32">
  <rect width="32" height="32" rx="7" fill="#09191f"/>
  <path d="M6 15h20l-2 13H8z" fill="#2f8f9d"/>
  <path d="M25 4l-5 10M16 17l-4 8" stroke="#ffcf5c" stroke-width="3.5" stroke-linecap="round"/>
</svg>
