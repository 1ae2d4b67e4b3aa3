<svg xmlns="http://www.w3.org/2000/svg" viewBox="0 0 32 16" width="32" height="16">
  <rect width="32" height="16" fill="#3d2614"/>
  <g fill="none" stroke-linecap="round">
    <path d="M0 3C8 3 8 13 16 13S24 3 32 3M0 13C8 13 8 3 16 3S24 13 32 13" stroke="#b98a42" stroke-width="2"/>
    <path d="M6.5 6 9.5 10M22.5 6 25.5 10" stroke="#3d2614" stroke-width="4.5" stroke-linecap="butt"/>
    <path d="M0 3C8 3 8 13 16 13M16 3C24 3 24 13 32 13" stroke="#b98a42" stroke-width="2"/>
  </g>
  <g fill="#d4573a"><circle cy="8" r="1.6"/><circle cx="16" cy="8" r="1.6"/><circle cx="32" cy="8" r="1.6"/></g>
</svg>
