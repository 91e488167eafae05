<svg xmlns="http://www.w3.org/2000/svg" viewBox="0 0 32 32"><rect width="32" height="32" rx="7" fill="#5a4552"/><path fill="#fff4d6" d="M16 18a6 6 0 1 1 6-6q0 11-9 15l-1-2q4-3 4-7Z"/></svg>
