@import "stet/look";

@palette { color: #3f7d4b; gray: warm }

/* Each view's own rules are in the .css file beside it. These are the ones that they share. */
:root {
  --font-heading: "Iowan Old Style", "Palatino Linotype", Palatino, Georgia, serif;
  --ground: light-dark(#f3ead5, #1d1b18);
  --paper: light-dark(#fffcf3, #2a2723);
  --paper-dark: light-dark(#f8f0dc, #332f29);
  --well: light-dark(#f3ecda, #38342e);
  --rule: light-dark(#dccfb0, #48423a);
  --rule-faint: light-dark(#efe6cf, #37332d);
  --ink: light-dark(#33291f, #efe7d6);
  --ink-faint: light-dark(#75695a, #aaa08e);
  --right: light-dark(#2c7a3d, #7fd08d);
  --wrong: light-dark(#bb2a1e, #ff9185);
  --glow: light-dark(#fff1b8, #4b4220);
  --gold: #e0a81c;
  --lift: 0 1px 3px rgb(70 50 10 / 0.1);
}

html, body { background: var(--ground); color: var(--ink) }
h1, h2, h3 { font-family: var(--font-heading) }

.baker { --color: #f0a92e; --color-text: light-dark(#8f5a00, #f6c165) }
.squire { --color: #d1495b; --color-text: light-dark(#ad2c3f, #f599a5) }
.vicar { --color: #5f6fd3; --color-text: light-dark(#4150b5, #aab4f7) }
.goat { --color: #4f9d5d; --color-text: light-dark(#286c36, #8bd498) }
.candidate { color: var(--color-text); font-weight: 700 }

/* Whether a ballot counts toward a number. A press goes through it, to the voter or the number. */
.answer {
  width: 2.75rem;
  border-radius: 1rem;
  background: var(--well);
  color: var(--ink-faint);
  font: 700 0.65rem/1.35 var(--font-sans);
  text-align: center;
  pointer-events: none;
}

.answer-yes { background: var(--right); color: var(--paper) }
.answer-maybe { background: var(--gold); color: #33291f }

/* In high contrast, the look gives what's pressed the theme's highlight, and stops forcing its colors.
   So no view's own colors may replace one of that pair. */
@media (forced-colors: active) {
  [aria-pressed="true"] { background: Highlight !important }
  [aria-pressed="true"], [aria-pressed="true"] * { color: HighlightText !important }
}

/* Toasts go above the dock. */
.toasts { --toasts-inset: auto 1rem 4.5rem auto }

.definitions { position: absolute; width: 0; height: 0 }
/* Dark hair would be lost on a dark page. */
.portrait { border-radius: 50%; background: light-dark(#0000, #6f685c) }
.face, .portrait { flex: none; width: 2.25rem; height: auto; aspect-ratio: 1 }
