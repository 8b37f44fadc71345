<svg xmlns="http://www.w3.org/2000/svg" viewBox="0 0 32 32" stroke-linejoin="round"><circle cx="16" cy="16" r="13" fill="#d42a2a"/><path d="M16 4.5c7 2 11 7 11 12s-4 10-11 11z" fill="#ffe9a0"/><path d="M16 4.5c2 7 2 16 0 23-4-7-4-16 0-23z" fill="#efc962"/><path d="M6.5 13c.5-2 1.5-4 3-5" fill="none" stroke="#f58b8b" stroke-width="1.6" stroke-linecap="round"/></svg>
