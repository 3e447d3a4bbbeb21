<svg xmlns="http://www.w3.org/2000/svg" viewBox="0 0 32 32"><path d="M6 15h20L6 31z" fill="#3d9be0"/><rect x="5" y="4" width="22" height="12" rx="2" fill="#b8402f"/><path d="M8 7h7v5H8zm9 0h7v5h-7z" fill="#fdf3dc"/></svg>
