<svg xmlns="http://www.w3.org/2000/svg" viewBox="0 0 32 32"><rect width="32" height="32" rx="7" fill="#1c1c1c"/><path d="M6 26C20 26 12 6 26 6" fill="none" stroke="#f2b84b" stroke-width="3.5" stroke-linecap="round"/></svg>
