<svg xmlns="http://www.w3.org/2000/svg" viewBox="0 0 32 32" stroke-linejoin="round"><path d="M7 7v18c0 2 4 4 9 4s9-2 9-4V7z" fill="#f5eed2" stroke="#a8946a"/><ellipse cx="16" cy="7" rx="9" ry="3.5" fill="#bfa36f" stroke="#a8946a"/><path d="m10 13 2 3-1 3m6-6-1 4 3 2m3-5-1 2m-9 6 2 3m5-2 2 2 1-3" fill="none" stroke="#3f7391" stroke-width="1.4" stroke-linecap="round"/></svg>
