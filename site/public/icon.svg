<svg xmlns="http://www.w3.org/2000/svg" viewBox="0 0 64 64">
  <rect width="64" height="64" rx="14" fill="#11132a"/>
  <circle cx="22" cy="32" r="15" fill="#f5b08b"/>
  <circle cx="42" cy="32" r="15" fill="#8ad4c8" stroke="#11132a" stroke-width="2"/>
  <path d="M12 31q2.5 3 5 0M20 31q2.5 3 5 0M35 31q2.5 3 5 0M44 31q2.5 3 5 0" fill="none" stroke="#11132a" stroke-width="2" stroke-linecap="round"/>
</svg>
