<svg xmlns="http://www.w3.org/2000/svg" viewBox="0 0 32 32" stroke-linejoin="round" stroke-linecap="round">
  <path d="M7 5h18l4 22q-4 4-8 0t-10 0-8 0z" fill="#fff6e3"/>
  <path d="M10 5h4l-1 21-6 3zM18 5h4l3 24-6-4z" fill="#e8503a"/>
  <path d="M3 5h26M7 5 3 27q4 4 8 0t10 0 8 0L25 5" fill="none" stroke="#261f2e" stroke-width="2"/>
</svg>
