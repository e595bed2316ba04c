<svg xmlns="http://www.w3.org/2000/svg" viewBox="0 0 32 32">
  <circle cx="16" cy="16" r="14.5" fill="#eab648" stroke="#8f5f14" stroke-width="3"/>
  <path d="M10 10h11l-7 15" fill="none" stroke="#3f2603" stroke-width="3.5" stroke-linejoin="round"/>
</svg>
