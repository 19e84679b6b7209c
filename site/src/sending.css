.sending > * + * { margin-top: 0.8rem; }
textarea { min-height: 0; max-height: 6rem; font-size: 1rem; word-break: break-all; resize: none; }
footer { flex-wrap: wrap; align-items: center; }
footer p { margin-inline-end: auto; }
