<svg xmlns="http://www.w3.org/2000/svg" viewBox="-16 -16 32 32">
  <circle r="15" fill="#d6a551"/>
  <g fill="none" stroke="#1c1a24" stroke-width="2">
    <circle r="8"/>
    <path d="M0-15V15M-13-7.5 13 7.5M-13 7.5 13-7.5"/>
  </g>
</svg>
