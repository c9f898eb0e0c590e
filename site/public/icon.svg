<svg xmlns="http://www.w3.org/2000/svg" viewBox="0 0 32 32">
  <circle cx="16" cy="16" r="16" fill="#f58a12"/>
  <g fill="#f29aa2" stroke="#fbf3ea" stroke-width="2">
    <circle cx="9.5" cy="12" r="4"/><circle cx="22.5" cy="12" r="4"/>
  </g>
  <ellipse cx="16" cy="18.5" rx="8" ry="6.5" fill="#fbf3ea"/>
  <g fill="#43230f"><circle cx="13" cy="18" r="1.2"/><circle cx="19" cy="18" r="1.2"/></g>
  <circle cx="16" cy="21" r="1.4" fill="#e5657a"/>
</svg>
