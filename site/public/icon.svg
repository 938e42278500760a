<svg xmlns="http://www.w3.org/2000/svg" viewBox="-52 -52 104 104" fill="#1f9bff" stroke="#241c22" stroke-width="5" stroke-linejoin="round" stroke-linecap="round">
  <path id="wings" d="M2 1C15 -1 33 0 39 6C42 24 28 40 14 35C6 28 3 16 2 8ZM2 -4C8 -28 30 -43 48 -39C51 -26 42 -10 37 2C24 5 10 3 2 2Z"/>
  <use href="#wings" transform="scale(-1 1)"/>
  <path d="M0 -12V18" stroke-width="9"/>
</svg>
