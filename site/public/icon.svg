<svg xmlns="http://www.w3.org/2000/svg" viewBox="0 0 32 32">
  <rect width="32" height="32" rx="6" fill="#171412"/>
  <path d="M16 18l6 11H10z" fill="#ceac7c"/>
  <g transform="rotate(12 16 17)">
    <rect x="3" y="15" width="26" height="3" fill="#f0be58"/>
    <rect x="19" y="6" width="8" height="8" fill="#70b0e8"/>
  </g>
</svg>
