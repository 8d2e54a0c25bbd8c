<svg xmlns="http://www.w3.org/2000/svg" viewBox="-16 -16 32 32">
  <circle r="15" fill="#110b17" stroke="#ff6b94" stroke-width="2"/>
  <circle r="8" fill="#7cc0ff"/>
  <path d="M-8 0a8 8 0 0 1 16 0z" fill="#ffc94d"/>
  <circle r="2" fill="#110b17"/>
</svg>
