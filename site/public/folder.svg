<svg xmlns="http://www.w3.org/2000/svg" viewBox="0 0 32 32">
  <path d="M2 8a3 3 0 0 1 3-3h7l3 4h12a3 3 0 0 1 3 3v13a3 3 0 0 1-3 3H5a3 3 0 0 1-3-3z" fill="#f0c674"/>
  <path d="M22 19H10m4-4-4 4 4 4" fill="none" stroke="#17304f" stroke-width="2.5" stroke-linecap="round" stroke-linejoin="round"/>
</svg>
