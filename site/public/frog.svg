<svg xmlns="http://www.w3.org/2000/svg" viewBox="-16 -37 32 32">
  <g fill="#8fe388"><ellipse cy="-18" rx="15" ry="10"/><circle cx="-8" cy="-27" r="6.5"/><circle cx="8" cy="-27" r="6.5"/></g>
  <g fill="#fff"><circle cx="-8" cy="-27" r="4.5"/><circle cx="8" cy="-27" r="4.5"/></g>
  <g fill="#06161a"><circle cx="-9.5" cy="-27" r="2.5"/><circle cx="6.5" cy="-27" r="2.5"/></g>
  <path d="M-7-17q7 5.5 14 0" fill="none" stroke="#06161a" stroke-width="1.8" stroke-linecap="round"/>
</svg>
