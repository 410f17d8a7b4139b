<svg xmlns="http://www.w3.org/2000/svg" viewBox="0 0 32 32"><rect width="32" height="32" rx="7" fill="#0b6b57"/><circle cx="16" cy="16" r="10" fill="none" stroke="#fff" stroke-width="3" stroke-linecap="round" stroke-dasharray="44 19"/><path d="M13.5 11.5v9l7.5-4.5z" fill="#ffc53d"/></svg>
