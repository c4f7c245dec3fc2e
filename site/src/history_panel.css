.history { display: grid; gap: 0; margin: 0; padding: 0; list-style: none }
li { position: relative; margin: 0 0 0 0.3rem; padding: 0 0 0.9rem 1.1rem; border-left: 2px solid var(--border); overflow-wrap: anywhere }
li:last-child { border-color: transparent; padding-bottom: 0.25rem }
li::before { content: ""; position: absolute; top: 0.3rem; left: -6px; width: 10px; height: 10px; border-radius: 50%; background: var(--input); outline: 3px solid var(--background) }
button.link { justify-self: start }
.deed { line-height: 1.35 }
blockquote { margin: 0.3rem 0 0; padding: 0.5rem 0.7rem; border: 0; border-radius: var(--radius); background: var(--secondary); color: var(--foreground) }
form { gap: 0.5rem }
form button { justify-self: end }
textarea { width: 100% }
