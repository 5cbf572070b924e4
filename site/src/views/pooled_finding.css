.pooled { padding-top: .75rem; border-top: 1px solid var(--border) }
