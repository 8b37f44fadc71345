<svg xmlns="http://www.w3.org/2000/svg" viewBox="0 0 32 32" stroke-linejoin="round"><path d="M3 12v9c0 3 6 6 13 6s13-3 13-6v-9z" fill="#7d6c5a"/><ellipse cx="16" cy="12" rx="13" ry="6" fill="#a8998a"/><g fill="#efe9df"><circle cx="10" cy="11" r="1.2"/><circle cx="17" cy="14" r="1"/><circle cx="21" cy="10" r="1.4"/><circle cx="8" cy="21" r="1"/><circle cx="15" cy="23" r="1.3"/><circle cx="24" cy="20" r="1"/></g></svg>
