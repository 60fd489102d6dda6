<svg xmlns="http://www.w3.org/2000/svg" viewBox="0 0 32 32"><path d="M16 2C20 9 26 14 26 20a10 10 0 0 1-20 0C6 14 12 9 16 2Z" fill="#2bb3f0" stroke="#47202b" stroke-width="2.5" stroke-linejoin="round"/></svg>
