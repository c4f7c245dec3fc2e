section.next-step { gap: 0.4rem }
.next-step { --tint: var(--input); padding: 1rem 1.25rem; border-inline-start: 4px solid var(--tint); border-radius: var(--radius); background: var(--secondary) }
.tone-primary { --tint: var(--primary-text); background: var(--selected) }
.tone-warning { --tint: var(--warning-mark); background: var(--warning-soft) }
.tone-success { --tint: var(--success-mark); background: var(--success-soft) }
.tone-danger { --tint: var(--destructive); background: var(--destructive-soft) }
.note { padding: 0.6rem 0.8rem; border-radius: var(--radius); background: var(--card) }
.row { margin-top: 0.25rem }
.row:empty { display: none }
.row > button:not(.primary) { background: var(--card); border: 1px solid var(--border) }
