<svg xmlns="http://www.w3.org/2000/svg" width="120" height="180" stroke="#cfe8ff" stroke-opacity=".4" stroke-width="1.5" stroke-linecap="round">
  <path d="M20 8l-6 18M78 30l-8 24M46 84l-6 18M110 104l-7 21M16 140l-8 24M70 150l-5 15"/>
</svg>
