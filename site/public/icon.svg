<svg xmlns="http://www.w3.org/2000/svg" viewBox="0 0 32 32" fill="none">
  <path d="M5 29V18a11 11 0 0 1 22 0v11" stroke="#d2b27c" stroke-width="9"/>
  <path d="M3 29C6 -1 26 -1 29 29" stroke="#1f56a8" stroke-width="2.5"/>
</svg>
