@media (prefers-reduced-motion: no-preference) {
  .nodding { transform-origin: 50px 50px; animation: nod 1.6s ease-in-out 6 alternate }
  .tail { transform-origin: 130px 78px; animation: nod 0.4s ease-in-out 12 alternate }
}

@keyframes nod { to { rotate: -7deg } }
