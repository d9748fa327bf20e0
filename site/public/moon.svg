<svg xmlns="http://www.w3.org/2000/svg" viewBox="-52 -50 104 104">
  <rect x="-52" y="-50" width="104" height="104" rx="22" fill="#11103a"/>
  <path d="M 0 -40 A 41 41 0 1 1 -36 22 A 37 37 0 0 0 0 -40 Z" fill="#ffd68c"/>
</svg>
