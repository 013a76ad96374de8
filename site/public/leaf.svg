<svg xmlns="http://www.w3.org/2000/svg" viewBox="0 0 32 32">
  <path d="M13 10 7 6l2-4M19 10l6-4-2-4M11 15l-7 1M21 15l7 1M11 21l-5 6M21 21l5 6" fill="none" stroke="#5c8a22" stroke-width="2.2" stroke-linecap="round" stroke-linejoin="round"/>
  <path d="M16 5c-9 8-10 17 0 26 10-9 9-18 0-26Z" fill="#9cc63f"/>
  <path d="M16 8v20" stroke="#5c8a22" stroke-width="1.4"/>
</svg>
