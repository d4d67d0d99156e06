<svg xmlns="http://www.w3.org/2000/svg" viewBox="0 0 32 32"><path d="M16 2l12 7v14l-12 7-12-7V9z" fill="#1a1412" stroke="#ff7a1a" stroke-width="3" stroke-linejoin="round"/></svg>
