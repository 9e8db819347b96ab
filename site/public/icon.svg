<svg xmlns="http://www.w3.org/2000/svg" viewBox="0 0 32 32">
  <rect width="32" height="32" rx="7" fill="#f5b921"/>
  <g fill="none" stroke="#20242a" stroke-linecap="round" stroke-linejoin="round">
    <path d="M6 25h6v-2H6zM9 22 21 6M16 20h11" stroke-width="2.6"/>
    <path d="M21.5 6v9l-3 4m3-4 3 4" stroke-width="1.2"/>
  </g>
</svg>
