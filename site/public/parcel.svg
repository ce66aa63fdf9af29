<svg xmlns="http://www.w3.org/2000/svg" viewBox="-11 -13 22 22">
  <rect x="-9" y="-7" width="18" height="14" rx="2" fill="#f3d9a4" stroke="#5b3c17"/>
  <path d="M-9 0H9M0 7V-7C-8 -15 -9 -5 0 -7C8 -15 9 -5 0 -7" fill="none" stroke="#c22f3b" stroke-width="1.8"/>
</svg>
