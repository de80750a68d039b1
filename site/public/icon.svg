<svg xmlns="http://www.w3.org/2000/svg" viewBox="0 0 32 32">
  <rect width="32" height="32" rx="7" fill="#251a3c"/>
  <path d="M16 0V8C28 9 28 16 16 16S5 10 16 13S27 23 16 23S7 18 14 20S18 27 13 29" fill="none" stroke="#e8263a" stroke-width="3" stroke-linecap="round"/>
</svg>
