<svg xmlns="http://www.w3.org/2000/svg" viewBox="-16 -16 32 32">
  <rect x="-16" y="-16" width="32" height="32" rx="7" fill="#17110f"/>
  <ellipse rx="13" ry="6" transform="rotate(-30)" fill="none" stroke="#f0a35e" stroke-width="2.4"/>
  <circle r="2.2" fill="#f0a35e"/>
</svg>
