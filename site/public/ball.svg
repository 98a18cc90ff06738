<svg xmlns="http://www.w3.org/2000/svg" viewBox="-16 -16 32 32">
  <circle r="15" fill="#ff5d4d" stroke="#a82a26" stroke-width="2"/>
  <circle r="7" fill="none" stroke="#fffdf7" stroke-width="14" stroke-dasharray="4 7"/>
  <circle r="5" fill="#fffdf7"/>
</svg>
