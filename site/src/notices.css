.notice > * + * { margin-top: 0.8rem; }
