<svg xmlns="http://www.w3.org/2000/svg" viewBox="0 0 32 32">
  <rect width="32" height="32" rx="7" fill="#17225a"/>
  <circle cx="16" cy="16" r="10" fill="#f6c667"/>
  <circle cx="21" cy="12" r="8.5" fill="#17225a"/>
</svg>
