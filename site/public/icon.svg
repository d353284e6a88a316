<svg xmlns="http://www.w3.org/2000/svg" viewBox="0 0 32 32">
  <rect x="1.5" y="1.5" width="29" height="29" fill="#2f7470" stroke="#c39a3e" stroke-width="3"/>
  <path d="M8 14c0-9 13-9 13-1h5c2 2 1 7-3 7h-4l1 9H9z" fill="#fbf3e4"/>
  <path d="M7 13c1-5 7-5 7 0s2 12-4 12-3-8-3-12z" fill="#b85c24"/>
  <circle cx="17.5" cy="13" r="1.5"/>
  <circle cx="26" cy="14.5" r="1.5"/>
</svg>
