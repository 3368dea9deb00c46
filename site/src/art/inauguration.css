.sky { fill: light-dark(#9fd0e6, #24305a) }
.ray { fill: #fff; opacity: 0.2 }
.hill { fill: light-dark(#7db368, #35583f) }
.confetti { fill: var(--color); transform-box: fill-box; transform-origin: center }

@media (prefers-reduced-motion: no-preference) {
  .inauguration { animation: appear 0.5s }
  .mayor { transform-origin: 85px 138px; animation: rise 0.8s cubic-bezier(0.3, 1.5, 0.5, 1) }
  .cheering { animation: hop 0.35s ease-out 20 alternate }
  .confetti { animation: fall 2.6s linear 3 }
}

@keyframes appear { from { opacity: 0 } }
@keyframes rise { from { scale: 0.2 } }
@keyframes hop { to { translate: 0 -4px } }
@keyframes fall { to { translate: 30px 440px; rotate: 540deg } }
