<svg xmlns="http://www.w3.org/2000/svg" viewBox="0 0 32 32">
  <rect width="32" height="32" rx="6" fill="#171412"/>
  <path d="M5 5h22v9h-22z" fill="#4fb3b0"/>
  <path d="M5 14h22v4h-22z" fill="#ffe2a0"/>
  <path d="M5 18h22v9h-22z" fill="#ee7d55"/>
</svg>
