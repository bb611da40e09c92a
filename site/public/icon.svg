<svg xmlns="http://www.w3.org/2000/svg" viewBox="0 0 32 32" stroke="#26304a" stroke-width="1.5" stroke-linejoin="round">
  <rect width="32" height="32" rx="7" fill="#ffc233" stroke="none"/>
  <path d="M14 16 5 7v5" fill="none" stroke-width="2.2" stroke-linecap="round"/>
  <path d="M4 23v-7h12V8h7l2 7 4 1v7z" fill="#ef4b45"/>
  <circle cx="10" cy="24" r="3" fill="white"/>
  <circle cx="23" cy="24" r="3" fill="white"/>
</svg>
