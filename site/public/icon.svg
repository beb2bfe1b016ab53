<svg xmlns="http://www.w3.org/2000/svg" viewBox="0 0 32 32"><rect width="32" height="32" rx="7" fill="#1d1b45"/><path d="M16 7a6 6 0 0 0 9 9 9 9 0 1 1-9-9Z" fill="#f6d98a"/></svg>
