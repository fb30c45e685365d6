.invitation { gap: 1rem }
.invitation > div { flex: 1 1 14rem }
.mark { display: flex; color: var(--primary-text); font-size: 1.75rem }
