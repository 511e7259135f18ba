<svg xmlns="http://www.w3.org/2000/svg" viewBox="0 0 32 32">
  <linearGradient id="film" x2="0" y2="1">
    <stop offset="0.1" stop-color="#ffcb5c"/>
    <stop offset="0.5" stop-color="#ff70a6"/>
    <stop offset="0.9" stop-color="#4db8ff"/>
  </linearGradient>
  <circle cx="16" cy="16" r="15" fill="url(#film)"/>
  <path d="M6 14a10 10 0 0 1 8-8" fill="none" stroke="#fff" stroke-width="2.5" stroke-linecap="round"/>
</svg>
