<svg xmlns="http://www.w3.org/2000/svg" viewBox="0 0 32 32">
  <rect width="32" height="32" rx="7" fill="#0b6b43"/>
  <g fill="none" stroke="#fff" stroke-width="2" stroke-linecap="round">
    <rect x="8" y="11" width="16" height="14" rx="3"/>
    <path d="M8 19h16M13 11l3-7M19 11l3-7M11 25v3M21 25v3"/>
  </g>
</svg>
