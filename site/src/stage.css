.stage {
  display: block;
  width: 100%;
  border-radius: 0.625rem;
  font-family: var(--font-heading);
  font-weight: 700;
}

.wall { fill: var(--paper-dark) }
.table-top { fill: light-dark(#eee0bf, #1f1c19) }
.plinth { fill: var(--color) }
.title { fill: var(--color-text); font-size: 18px }
.total { fill: var(--ink); font-size: 32px }
.out :is(.sitter, .plinth, .title, .total) { opacity: 0.35; filter: grayscale(1) }

.out-stamp {
  fill: var(--wrong);
  font: 900 22px var(--font-sans);
  text-anchor: middle;
}

.paper > rect { fill: color-mix(in srgb, var(--color) 22%, var(--paper)); stroke: var(--color) }
.paper text { fill: var(--ink); font-size: 12px }
.pick { scale: 0.36; opacity: 0.75 }
.pick.counted { scale: 0.5; opacity: 1 }
.pick.struck { scale: 0.32; opacity: 0.3; filter: grayscale(1) }

/* In a 375 px window, a unit of the picture is 0.54 px. */
.upright .title { font-size: 21px }
.upright .paper text { font-size: 23px; translate: 3px 3px }
.upright .pick { scale: 0.64 }
.upright .pick.counted { scale: 0.78 }
.upright .pick.struck { scale: 0.58; opacity: 0.45 }

.ballot-box { opacity: 0 }
.ballot-box text { fill: #4a3114; font-size: 21px; text-anchor: middle }
.sealed .ballot-box { opacity: 1 }

@media (prefers-reduced-motion: no-preference) {
  .paper { transition: transform 0.9s cubic-bezier(0.5, 0, 0.2, 1) }
  .pick, .sitter { transition: scale 0.5s, opacity 0.5s }
  .ballot-box { transition: opacity 0.5s 0.9s }
  .sealed .ballot-box { transition-delay: 0s }
}
