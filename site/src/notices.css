.notice > * + * { margin-top: 0.8rem; }
.at-stake { margin-top: 0.8rem; color: var(--binding); font-weight: 700; }
footer { flex-wrap: wrap; }
