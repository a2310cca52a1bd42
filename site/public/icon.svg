<svg xmlns="http://www.w3.org/2000/svg" viewBox="0 0 16 16" stroke-width="4" stroke-linecap="round">
  <path d="M3 13L13 3" stroke="#8c2531"/>
  <path d="M3 3L13 13" stroke="#d0454f"/>
</svg>
