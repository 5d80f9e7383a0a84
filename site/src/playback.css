.play { min-width: 10.25rem }

[role="timer"] { flex: 1; min-width: 2.5rem; font-size: 1.05rem; font-variant-numeric: tabular-nums }
