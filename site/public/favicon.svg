<svg xmlns="http://www.w3.org/2000/svg" viewBox="0 0 48 48">
  <circle cx="24" cy="24" r="24" fill="#4f9d5d"/>
  <path d="M17 15q-1-8-7-10 10-2 12 8zM31 15q1-8 7-10-10-2-12 8z" fill="#e3bd74"/>
  <path d="M17 16q-8-1-13 6 8 3 14-1zM31 16q8-1 13 6-8 3-14-1zM20 37l4 11 4-11z" fill="#efe6d2"/>
  <path d="M15 20q0-9 9-9t9 9q0 7-3 15-1 5-6 5t-6-5q-3-8-3-15z" fill="#fffdf7"/>
  <path d="M18 22h3M27 22h3" stroke="#2b211a" stroke-width="2.5" stroke-linecap="round"/>
  <path d="M21.5 31h5l-2.5 3z" fill="#d98b8b"/>
</svg>
