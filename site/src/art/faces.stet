// The candidates' faces. The grid shows nearly two hundred, so each is drawn once and reused.
import ../rules/ballot { Candidate }

// This has to be somewhere on the page for the other views here to show anything.
pub view Definitions() {
  <svg class="definitions" aria-hidden="true">
    <defs>
      <clipPath id="disc"><circle cx="24" cy="24" r="24"/></clipPath>
      <g id="face-baker" clip-path="url(#disc)"><Baker/></g>
      <g id="face-squire" clip-path="url(#disc)"><Squire/></g>
      <g id="face-vicar" clip-path="url(#disc)"><Vicar/></g>
      <g id="face-goat" clip-path="url(#disc)">
        <rect width="48" height="48" fill="#4f9d5d"/>
        <GoatHead/>
      </g>
    </defs>
  </svg>
}

// A face to put in HTML.
pub view Face(candidate: Candidate) {
  <svg class="face" viewBox="0 0 48 48" aria-hidden="true"><Disc candidate={candidate}/></svg>
}

// A face to put in a larger drawing, where it's 48 units across.
pub view Disc(candidate: Candidate) { <use href="#face-{candidate.name}"/> }

view Baker() {
  <rect width="48" height="48" fill="#f0a92e"/>
  <ellipse cx="24" cy="52" rx="17" ry="11" fill="#fffdf7"/>
  <circle cx="24" cy="30" r="12" fill="#a86a43"/>
  <path d="M13 23v-6a6 6 0 0 1 3-11 9 8 0 0 1 16 0 6 6 0 0 1 3 11v6z" fill="#fffdf7"/>
  <path d="M13 19h22" stroke="#dccfb4" stroke-width="1.2"/>
  <circle cx="19.5" cy="29" r="1.6" fill="#2b211a"/>
  <circle cx="28.5" cy="29" r="1.6" fill="#2b211a"/>
  <path d="M19 34q5 6 10 0z" fill="#fffdf7"/>
}

view Squire() {
  <rect width="48" height="48" fill="#d1495b"/>
  <ellipse cx="24" cy="52" rx="17" ry="11" fill="#33302e"/>
  <circle cx="24" cy="30" r="11.5" fill="#f6c9a4"/>
  <path d="M15 3h18l-1 17h-16z" fill="#33302e"/>
  <path d="M15.8 15h16.4v3h-16.4z" fill="#f0c75e"/>
  <rect x="9" y="18" width="30" height="4" rx="2" fill="#33302e"/>
  <circle cx="19.5" cy="27.5" r="1.5" fill="#2b211a"/>
  <circle cx="28.5" cy="27.5" r="1.5" fill="#2b211a"/>
  <circle cx="28.5" cy="27.5" r="3.6" fill="none" stroke="#8a6a1c" stroke-width="1.2"/>
  <path d="M24 32q-5-1-12 2 6 6 12 1 6 5 12-1-7-3-12-2z" fill="#7a4a25"/>
}

view Vicar() {
  <rect width="48" height="48" fill="#5f6fd3"/>
  <ellipse cx="24" cy="48" rx="19" ry="13" fill="#26242f"/>
  <rect x="21" y="37" width="6" height="6" fill="#fffdf7"/>
  <ellipse cx="24" cy="20" rx="15" ry="6.5" fill="#e6e4ea"/>
  <ellipse cx="24" cy="21" rx="11.5" ry="14" fill="#f3d2b8"/>
  <g fill="#fffdf7" stroke="#26242f" stroke-width="1.3">
    <circle cx="19" cy="21" r="4"/>
    <circle cx="29" cy="21" r="4"/>
    <path d="M23 21h2M21 29q3 2 6 0" fill="none" stroke-linecap="round"/>
  </g>
  <circle cx="19" cy="21" r="1.4" fill="#26242f"/>
  <circle cx="29" cy="21" r="1.4" fill="#26242f"/>
}

pub view GoatHead() {
  <path d="M17 15q-1-8-7-10 10-2 12 8zM31 15q1-8 7-10-10-2-12 8z" fill="#e3bd74"/>
  <path d="M17 16q-8-1-13 6 8 3 14-1zM31 16q8-1 13 6-8 3-14-1z" fill="#efe6d2"/>
  <path d="M20 37l4 11 4-11z" fill="#dcd2bb"/>
  <path d="M15 20q0-9 9-9t9 9q0 7-3 15-1 5-6 5t-6-5q-3-8-3-15z" fill="#fffdf7"/>
  <circle cx="19.3" cy="22" r="2.5" fill="#f0c75e"/>
  <circle cx="28.7" cy="22" r="2.5" fill="#f0c75e"/>
  <path d="M18 22h2.6M27.4 22h2.6" stroke="#2b211a" stroke-width="1.7" stroke-linecap="round"/>
  <path d="M21.5 31h5l-2.5 3z" fill="#d98b8b"/>
  <path
    d="M21 36q3 1.5 6.5-.8"
    fill="none"
    stroke="#2b211a"
    stroke-width=".9"
    stroke-linecap="round"
  />
}
