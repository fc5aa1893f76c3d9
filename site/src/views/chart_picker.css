.stack { --gap: 10px }
h2 { margin: 0 }
.choice { display: grid; width: 100%; gap: 2px; padding: 12px 14px; border: 1px solid var(--rule); border-radius: var(--radius); text-align: start }
.choice:hover { border-color: var(--primary); background: #ffffff0a }
.choice b { font: 600 1.15rem var(--font-heading) }
.choice span { color: var(--muted-foreground) }
form { margin-top: 6px }
