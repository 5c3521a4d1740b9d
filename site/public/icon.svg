<svg xmlns="http://www.w3.org/2000/svg" viewBox="0 0 32 32">
  <rect width="32" height="32" rx="7" fill="#0d1020"/>
  <g transform="rotate(-20 16 16)" fill="none" stroke="#bfe9ff" stroke-width="2">
    <ellipse cx="16" cy="16" rx="13.5" ry="5"/>
    <circle cx="16" cy="16" r="7.5" fill="#f2c879" stroke="none"/>
    <path d="M2.5 16a13.5 5 0 0 0 27 0"/>
  </g>
</svg>
