<svg xmlns="http://www.w3.org/2000/svg" viewBox="0 0 32 32" stroke-linejoin="round"><path d="M2 13v7c0 4 6 7 14 7s14-3 14-7v-7z" fill="#e08a12"/><ellipse cx="16" cy="13" rx="14" ry="7" fill="#f7b733"/><path d="m16 13-6 6.4v7l6-6.4 8 5.8v-7z" fill="#ffe58f"/><path d="M16 13v7" stroke="#e0b445"/><path d="m10 26.4 6-6.4 8 5.8c-4 1.4-10 1.6-14 .6z" fill="#fff6d6"/></svg>
