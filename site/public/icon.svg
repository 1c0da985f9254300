<svg xmlns="http://www.w3.org/2000/svg" viewBox="0 0 32 32">
  <path d="M16 8 7 6 4 11M16 8l9-2 3 5" fill="none" stroke="#a9562b" stroke-width="2" stroke-linecap="round"/>
  <circle cx="16" cy="5" r="4.5" fill="#a9562b"/>
  <circle cx="16" cy="20" r="11.5" fill="#f5ab2c"/>
  <circle cx="11.5" cy="15.5" r="2.5" fill="#fff3c9"/>
</svg>
