<svg xmlns="http://www.w3.org/2000/svg" viewBox="0 0 32 32">
  <rect width="32" height="32" rx="5" fill="#fbf7ec"/>
  <path d="M8 7v18M13.5 7l-.5 18M18.5 7l.5 18M24 7v18M4 21l24-10" fill="none" stroke="#1f3f9e" stroke-width="2.4" stroke-linecap="round"/>
</svg>
