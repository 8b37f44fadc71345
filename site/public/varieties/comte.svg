<svg xmlns="http://www.w3.org/2000/svg" viewBox="0 0 32 32" stroke-linejoin="round"><path d="M2 25 25 5c3 5 5 12 5 20z" fill="#f6d677"/><path d="M25 5c3 5 4 12 4 21H3" fill="none" stroke="#a2672a" stroke-width="2.6" stroke-linecap="round"/><path d="M28.3 14 29 21" stroke="#2f8a4a" stroke-width="3"/><circle cx="20" cy="19" r="1.3" fill="#dcb04a"/></svg>
