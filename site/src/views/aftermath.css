.back { align-self: start; margin: -0.4rem -0.5rem }
h2 { margin: 0; font-size: 1.45rem }
h2, p { text-align: center; text-wrap: balance }

.prize { flex: none; align-self: center; width: 8rem; filter: drop-shadow(0 8px 6px rgb(80 50 20 / 0.3)) }

@media (prefers-reduced-motion: no-preference) {
  .prize { animation: come-out 0.7s cubic-bezier(0.3, 1.5, 0.5, 1) }
}

@keyframes come-out {
  from { scale: 0.2; rotate: -140deg; translate: 0 8rem }
}
