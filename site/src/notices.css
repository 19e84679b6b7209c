.notice > * + * { margin-top: 0.8rem; }
.at-stake { margin-top: 0.8rem; color: #8c3b32; font-weight: 700; }
footer { flex-wrap: wrap; }
