<svg xmlns="http://www.w3.org/2000/svg" viewBox="0 0 32 32">
  <circle cx="16" cy="16" r="14.5" fill="#f8cd55" stroke="#96650f" stroke-width="2"/>
  <path d="M6 22v-9q10-6 20 0v9h-4a6 6 0 0 0-12 0z" fill="#35281c"/>
</svg>
