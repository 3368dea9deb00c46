// The village, as it's seen at the top of the page.
import ./goat { Goat }

pub view Scenery() {
  <svg class="scenery" viewBox="0 0 620 170" aria-hidden="true">
    <path class="far-hill" d="M-1400 170Q-500 168 0 150 150 80 300 104T620 84Q1100 70 2000 170z"/>
    <g transform="translate(218 44)"><Church/></g>
    <g transform="translate(78 104)"><Cottage roof="#b5654a"/></g>
    <g transform="translate(146 90) scale(.9)"><Cottage roof="#c9a45c"/></g>
    <g transform="translate(346 78)"><Cottage roof="#7d7f8c"/></g>
    <g transform="translate(326 96)"><Tree/></g>
    <g transform="translate(48 126) scale(.8)"><Tree/></g>
    <g transform="translate(600 66) scale(1.3)"><Tree/></g>
    <path class="near-hill" d="M-1400 170Q-200 170 60 158T420 134T2000 170z"/>
    <Bunting/>
    <g transform="translate(418 22)"><Goat is_mayor={false}/></g>
  </svg>
}

view Cottage(roof: Literal) {
  <rect class="wall" y="20" width="52" height="40"/>
  <path d="M38-4h7v14h-7zM-5 22l13-22h36l13 22z" fill={roof}/>
  <path d="M21 60v-22a5 5 0 0 1 10 0v22z" fill="#7a5a3c"/>
  <path class="window" d="M6 29h9v9h-9zM37 29h9v9h-9z"/>
}

view Church() {
  <path class="stone" d="M0 34h28v26h52v40h-80z"/>
  <path d="M-3 35l17-42 17 42zM28 44h46l10 18h-56z" fill="#7d7f8c"/>
  <circle cx="14" cy="47" r="6" fill="#fffdf7"/>
  <path d="M14 43v4h3" fill="none" stroke="#33302e"/>
  <path class="window" d="M38 82v-11a4 4 0 0 1 8 0v11zM58 82v-11a4 4 0 0 1 8 0v11z"/>
}

view Tree() {
  <path d="M0 8v36" stroke="#7a5a3c" stroke-width="5"/>
  <path class="leaves" d="M-10 20a11 11 0 0 1-3-21 13 13 0 0 1 26 0 11 11 0 0 1-3 21z"/>
}

const flag_colors: List<Literal> = ["#f0a92e", "#d1495b", "#5f6fd3", "#4f9d5d"]

// The string is a parabola, which leaves the top of the picture at both ends.
pub view Bunting() {
  <path d="M20-2Q220 46 420-2" fill="none" stroke="#8a7a62"/>
  for flag in 1..16 {
    along = F64(flag) / 16.0
    (x, y) = (20.0 + 400.0 * along, 96.0 * along * (1.0 - along) - 2.0)

    <path
      d="M-7 0h14l-7 15z"
      transform="translate({x} {y}) rotate({14.0 - 28.0 * along})"
      fill={flag_colors[flag % flag_colors.size]}
    />
  }
}
