.announced { padding-block: 1.5rem }
.announced :global(.tickets) { justify-content: center }
.announced :global(.word) { font-size: 1.5rem }
.announced :global(.owner) { font-size: 1rem }
button { display: flex; margin-inline: auto }

@media (prefers-reduced-motion: no-preference) {
  .announced :global(.ticket) { animation: dispense 0.4s ease-out; transition: background 0.4s, scale 0.4s }
  .announced :global(.gold) { scale: 1.05 }
}

@keyframes dispense {
  from { opacity: 0; translate: 0 -2rem; rotate: -4deg }
}
