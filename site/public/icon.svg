<svg xmlns="http://www.w3.org/2000/svg" viewBox="0 0 32 32">
  <rect width="32" height="32" rx="5" fill="#e6d3b0"/>
  <path d="M5 32q0-9 11-9t11 9Z" fill="#5b4430"/>
  <ellipse cx="16" cy="14" rx="5" ry="6" fill="#5b4430"/>
  <rect x="7.5" y="4.5" width="17" height="19" rx="2" fill="none" stroke="#c62828" stroke-width="2"/>
</svg>
