<svg xmlns="http://www.w3.org/2000/svg" viewBox="-10 -10 20 20">
  <circle r="10" fill="#e0aa5c"/>
  <ellipse cy="0.8" rx="6.6" ry="7" fill="#f7f0e1"/>
  <path d="M-2.2 -0.5h4.4M0 1v2" stroke="#241b1a" stroke-width="6" stroke-linecap="round"/>
  <path d="M-2.2 -0.5h0M2.2 -0.5h0" stroke="#fff8ec" stroke-width="1.7" stroke-linecap="round"/>
</svg>
