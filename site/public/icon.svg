<svg xmlns="http://www.w3.org/2000/svg" viewBox="-16 -16 32 32">
  <circle r="16" fill="#0d1a3d"/>
  <g fill="none" stroke="#7dd3fc" stroke-width="1.8" stroke-linecap="round">
    <path id="arms" d="M0-13V13M-4-10 0-7 4-10M-4 10 0 7 4 10"/>
    <use href="#arms" transform="rotate(60)"/>
    <use href="#arms" transform="rotate(120)"/>
  </g>
</svg>
