<svg xmlns="http://www.w3.org/2000/svg" viewBox="-30 -30 60 60" stroke="#4a2a18" stroke-width="2">
  <circle cx="-18" cy="-16" r="10" fill="#f58fb4"/>
  <circle cx="18" cy="-16" r="10" fill="#58a862"/>
  <circle cy="3" r="24" fill="#cf9455"/>
  <ellipse cy="12" rx="11" ry="9" fill="#fbe8c8" stroke="none"/>
  <path d="M-9-2h0M9-2h0M-1 9h2" stroke-width="6" stroke-linecap="round"/>
</svg>
