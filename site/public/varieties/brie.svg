<svg xmlns="http://www.w3.org/2000/svg" viewBox="0 0 32 32" stroke-linejoin="round"><path d="M2 20 20 10c6 1 10 4 10 8z" fill="#fffdf5" stroke="#c9bfa5"/><path d="m2 20 28-2v7L2 26z" fill="#f8e3a1" stroke="#c9bfa5"/><path d="m3 21 26-2M3 25l26-1" stroke="#fffdf5" stroke-width="1.3"/></svg>
