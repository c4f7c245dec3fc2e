.runway { display: inline-flex; align-items: center; gap: 0.9rem; width: 11.25rem; vertical-align: middle }
.count { min-width: 1.2em; text-align: end; font-variant-numeric: tabular-nums }
.month { position: relative; z-index: 1; width: 9rem; height: 6px; border-radius: 3px; background: var(--secondary) }
.month.calm { color: var(--primary-text) }
.month.warning { color: var(--warning-mark) }
.bar { position: absolute; inset-block: 0; left: 0; border-radius: 3px; background: currentColor; opacity: 0.35 }
.mark { position: absolute; top: -4px; width: 4px; height: 14px; border-radius: 2px; background: currentColor; translate: -50% }
