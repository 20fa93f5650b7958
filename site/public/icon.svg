<svg xmlns="http://www.w3.org/2000/svg" viewBox="0 0 32 32">
  <rect width="32" height="32" rx="8" fill="#0f6f6a"/>
  <path d="M15 6a10 10 0 0 0 0 20zM17 6a10 10 0 0 1 0 20z" fill="#ffe9a3"/>
</svg>
