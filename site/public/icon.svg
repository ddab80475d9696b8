<svg xmlns="http://www.w3.org/2000/svg" viewBox="0 0 32 32"><circle cx="16" cy="18" r="13.5" fill="#e02b1a"/><path d="M15 1h3l-1 4 8 1-6 2 2 5-5-3-5 3 2-5-6-2 8-1z" fill="#3f9638"/></svg>
