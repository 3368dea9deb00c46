import ./faces { GoatHead }

// The whole goat, in a box that's 160 wide and 140 high. Out of office, it's eating the tally
// sheet.
pub view Goat(is_mayor: Bool) {
  <ellipse cx="90" cy="136" rx="56" ry="5" fill="#000" opacity=".13"/>
  <path d="M74 100v33M112 100v33" stroke="#dcd2bb" stroke-width="9"/>
  <path d="M60 100v35M126 98v37" stroke="#f7f1e1" stroke-width="9"/>
  <path d="M74 128v6M112 128v6M60 130v6M126 130v6" stroke="#5b4a3a" stroke-width="9.5"/>
  <path class="tail" d="M128 72q10-4 14-17 7 16-6 27z" fill="#f7f1e1"/>
  <path d="M38 42h22l14 22h42q21 1 20 23t-20 23h-48q-24-2-26-26z" fill="#fffdf7"/>
  if is_mayor {
    <path d="M70 61h46q20 1 22 24l2 22h-66q4-24-4-46z" fill="#b3283a"/>
    <path
      d="M70 63q8 22 4 44h66"
      fill="none"
      stroke="#f3e9d2"
      stroke-width="7"
      stroke-linecap="round"
    />
    <path
      d="M39 62q4 30 17 30t16-30"
      fill="none"
      stroke="#e0a81c"
      stroke-width="6"
      stroke-dasharray="1 6"
      stroke-linecap="round"
    />
    <circle cx="56" cy="98" r="8" fill="#f0c75e" stroke="#b9830a" stroke-width="2.5"/>
  } else {
    <path d="M96 64h20q8 0 13 5-4 19-19 17t-14-22z" fill="#d9b98a"/>
  }
  <g class="nodding">
    <g transform="translate(6 -2) scale(1.8)"><GoatHead/></g>
    if is_mayor {
      <path d="M38 2h22l-1 17h-20z" fill="#33302e"/>
      <path d="M38.7 13h20.6v4h-20.6z" fill="#f0c75e"/>
      <rect x="32" y="17" width="34" height="4.5" rx="2" fill="#33302e"/>
    } else {
      <path d="M46 62l-27 7 7 25 26-8-4-5 3-6-5-4z" fill="#f8e9b8" stroke="#cdb775"/>
      <path
        d="M27 74l2 7M31 73l2 7M35 72l2 7M39 71l2 7M25 80l18-7"
        stroke="#6b5b45"
        stroke-width="1.2"
      />
    }
  </g>
}
