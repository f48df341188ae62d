<svg xmlns="http://www.w3.org/2000/svg" viewBox="0 0 32 32">
  <rect width="32" height="32" rx="7" fill="#103a60"/>
  <path d="M13 4q7 8 9 18L7 21q1-10 6-17z" fill="#edbd45"/>
  <path d="M5 24h22M6 27.5h6m10 0h6" stroke="#f2f8fd" stroke-width="1.8" stroke-linecap="round"/>
</svg>
