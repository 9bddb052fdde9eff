<svg xmlns="http://www.w3.org/2000/svg" viewBox="0 0 32 32">
  <path d="M10 16C5 9 6 1 9 1s6 8 6 15ZM17 16c0-7 3-15 6-15s4 8-1 15Z" fill="#cd8d4e"/>
  <path d="M2 13h28v18H2Z" fill="#e9d3a5"/>
  <path d="M2 13l14 11 14-11" fill="none" stroke="#93603f" stroke-width="2"/>
  <circle cx="16" cy="23" r="3.5" fill="#c8452b"/>
</svg>
