<svg xmlns="http://www.w3.org/2000/svg" viewBox="0 0 32 32" fill="none" stroke-width="2.5">
  <circle cx="16" cy="16" r="16" fill="#17142f"/>
  <circle cx="12.5" cy="18" r="7" stroke="#ffc857"/>
  <circle cx="20" cy="13" r="6" stroke="#ff85bd"/>
</svg>
