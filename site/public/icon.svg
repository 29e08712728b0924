<svg xmlns="http://www.w3.org/2000/svg" viewBox="0 0 30 30">
  <path d="M0 6l10-4v22l-10 4z" fill="#d0553a"/>
  <path d="M10 2l10 4v22l-10-4z" fill="#d99a1e"/>
  <path d="M20 6l10-4v22l-10 4z" fill="#2f948a"/>
</svg>
