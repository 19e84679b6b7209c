<svg xmlns="http://www.w3.org/2000/svg" viewBox="0 0 4 4"><path d="M0 0h4v4H0z" fill="#fbf4e2"/><path d="M1 0l1 1 1-1v1h1L3 2l1 1H3v1L2 3 1 4V3H0l1-1-1-1h1z" fill="#b3282d"/><path d="M2 1l1 1-1 1-1-1z" fill="#f8d03f"/></svg>
