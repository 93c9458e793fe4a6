<svg xmlns="http://www.w3.org/2000/svg" viewBox="0 0 32 32"><rect width="32" height="32" rx="7" fill="#03060d"/><path d="M11 12v11M16 12v17M21 12v8" stroke="#46d5e8" stroke-width="2" stroke-linecap="round" stroke-dasharray="0 4"/><circle cx="16" cy="8" r="4" fill="#c8fff5"/></svg>
