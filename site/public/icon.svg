<svg xmlns="http://www.w3.org/2000/svg" viewBox="0 0 32 32">
  <rect width="32" height="32" rx="7" fill="#b8321f"/>
  <path d="M5 9h22v4a3 3 0 0 0 0 6v4H5v-4a3 3 0 0 0 0-6z" fill="#ffd666"/>
  <path d="M12 10v12" stroke="#b8321f" stroke-width="1.5" stroke-dasharray="2 1.4"/>
</svg>
