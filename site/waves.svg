<svg xmlns="http://www.w3.org/2000/svg" width="260" height="200" fill="none" stroke="#fff" stroke-opacity=".13" stroke-width="2.5" stroke-linecap="round">
  <path d="M20 30q8 8 16 0q8 8 16 0M160 70q8 8 16 0q8 8 16 0q8 8 16 0M70 130q8 8 16 0q8 8 16 0M200 175q8 8 16 0"/>
</svg>
