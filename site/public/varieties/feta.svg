<svg xmlns="http://www.w3.org/2000/svg" viewBox="0 0 32 32" stroke-linejoin="round"><g fill="#fffefa" stroke="#a9b0a4"><rect x="3" y="17" width="12" height="11" rx="1.5"/><rect x="17" y="17" width="12" height="11" rx="1.5"/><rect x="10" y="6" width="12" height="11" rx="1.5"/></g><path d="M20 8c0-4 4-6 9-5-1 4-4 6-9 5z" fill="#5c9440"/><g fill="#c9cfc2"><circle cx="8" cy="22" r="1"/><circle cx="24" cy="24" r="1"/><circle cx="15" cy="12" r="1"/></g></svg>
