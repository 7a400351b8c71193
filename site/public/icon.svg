<svg xmlns="http://www.w3.org/2000/svg" viewBox="0 0 32 32">
  <path d="M11 9V4h10v5" fill="none" stroke="#b8862b" stroke-width="3" stroke-linejoin="round"/>
  <rect x="1" y="8" width="30" height="22" rx="5" fill="#ffc94d"/>
  <text x="16" y="26" text-anchor="middle" font-family="sans-serif" font-size="19" font-weight="bold" fill="#10162b">3</text>
</svg>
