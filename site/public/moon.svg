<svg xmlns="http://www.w3.org/2000/svg" viewBox="0 0 32 32">
  <circle cx="16" cy="16" r="15" fill="#f6d58a"/>
  <path d="M7 12q3 3 6 0M19 12q3 3 6 0" fill="none" stroke="#6b4a3f" stroke-width="2" stroke-linecap="round"/>
  <ellipse cx="16" cy="22" rx="3.5" ry="4.5" fill="#431733"/>
</svg>
