<svg xmlns="http://www.w3.org/2000/svg" viewBox="0 0 32 32">
  <rect width="32" height="32" rx="7" fill="#121a24"/>
  <path d="M7 27 12.5 6h7L25 27Z" fill="#f0705a"/>
  <path d="M16 23 25 6" stroke="#f6ecd6" stroke-width="2.5" stroke-linecap="round"/>
  <circle cx="22" cy="11.5" r="3" fill="#e3b65f"/>
</svg>
