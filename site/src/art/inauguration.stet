// The goat takes office, in front of the whole village.
import ../rules/ballot { Candidate }
import ../rules/village { Group }
import ./goat { Goat }
import ./portraits { Bust }

// It fills a picture of this size.
pub view Inauguration(width: Int, height: Int) {
  <g class="inauguration">
    <rect class="sky" width={width} height={height}/>
    <g transform="translate({width / 2} {height - 170})">
      for ray in 0..12 {
        <path class="ray" d="M0 0l-62-480h124z" transform="rotate({ray * 30})"/>
      }
    </g>
    <ellipse class="hill" cx={width / 2} cy={height + 30} rx="440" ry="140"/>
    <g transform="translate({width / 2 - 168} {height - 366}) scale(2.1)">
      <g class="mayor"><Goat is_mayor/></g>
    </g>
    for voter in Group.village.voters() {
      <g transform="translate({voter * width / 12 + width / 24 - 31} {height - 58}) scale(1.35)">
        <g class="cheering" style.animation-delay="{voter * 170 % 500}ms"><Bust voter={voter}/></g>
      </g>
    }
    for piece in 0..48 {
      <g transform="translate({piece * 277 % width} -16)">
        <rect
          class="confetti {Candidate.all[piece % 4].name}"
          width="8"
          height="12"
          style.animation-delay="{piece * 173 % 2600}ms"
        />
      </g>
    }
  </g>
}
