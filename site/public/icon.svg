<svg xmlns="http://www.w3.org/2000/svg" viewBox="0 0 32 32">
  <path d="M1 8 6 3H31V19H1Z" fill="#14213d"/>
  <path d="M1 19H10V30H1Z" fill="#b01019"/>
  <path d="M17 19H26V30H17Z" fill="#ffd21f"/>
  <circle cx="16" cy="9" r="2.5" fill="#fff"/>
</svg>
