<svg xmlns="http://www.w3.org/2000/svg" viewBox="0 0 32 32">
  <circle cx="16" cy="16" r="15" fill="#7a5029"/>
  <circle cx="21" cy="23" r="4.5" fill="#e6f1f5"/>
</svg>
