<svg xmlns="http://www.w3.org/2000/svg" viewBox="0 0 32 32" stroke-linejoin="round"><path d="m3 12 8-6h18l-7 6z" fill="#ffb547"/><path d="M3 12h19v15H3z" fill="#f58f1d"/><path d="m22 12 7-6v15l-7 6z" fill="#cf6d0c"/></svg>
