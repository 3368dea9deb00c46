// The villagers' portraits, which are all one drawing with different hair and colors.
import ../rules/village { Voter }

table Hair | outline: Literal {
  bob      | "M9 33V22a15 15 0 0 1 30 0v11h-5V20q-9 0-14-5-2 4-6 5v13z"
  crop     | "M12 22a12 13 0 0 1 24 0l-3-6q-9 2-18 0z"
  bun      | "M11 24a13 14 0 0 1 8-14 5.5 5.5 0 1 1 10 0 13 14 0 0 1 8 14q-9-2-13-8-4 6-13 8z"
  cap      | "M11 19q0-10 13-10t13 7l6 3z"
  curls    | "M12 27a5 5 0 0 1-2-9 6 6 0 0 1 7-8 8 7 0 0 1 14 0 6 6 0 0 1 7 8 5 5 0 0 1-2 9q0-10-12-10t-12 10z"
  beard    | "M12 21a12 12 0 0 1 24 0q-12-9-24 0zM12 25q3 5 7 4v4q5 3 10 0v-4q4 1 7-4 0 17-12 17t-12-17z"
}

table Looks | hair: Hair | hair_color: Literal | skin: Literal | coat: Literal {
  ada       | :bun       | "#b9b5b0"           | "#f3cfb0"     | "#8c6a9e"
  bert      | :cap       | "#6f6a4b"           | "#eebc98"     | "#7a5a3c"
  cora      | :curls     | "#2e2420"           | "#9c6441"     | "#d08a4a"
  dev       | :crop      | "#241e1c"           | "#c48e5e"     | "#4f7f8f"
  edie      | :bob       | "#c4622d"           | "#f7d7bd"     | "#5d8a66"
  finn      | :beard     | "#b5712f"           | "#f3c9a6"     | "#3f5f7f"
  gwen      | :curls     | "#dcd8d0"           | "#f0c4a4"     | "#a85563"
  hugo      | :crop      | "#d9b354"           | "#f6d2b4"     | "#70707c"
  iris      | :bun       | "#2a2226"           | "#e5b98c"     | "#c06a5a"
  joe       | :beard     | "#cfcac2"           | "#8d5a3b"     | "#6b7a45"
  kit       | :cap       | "#3f6f8f"           | "#d9a577"     | "#c9a03e"
  lena      | :bob       | "#4a3223"           | "#efc7a3"     | "#4d8791"
}

pub view Portrait(voter: Voter) {
  <svg class="portrait" viewBox="0 0 48 48" aria-hidden="true"><Bust voter={voter}/></svg>
}

// A portrait to put in a larger drawing, where it's 48 units across.
pub view Bust(voter: Voter) {
  looks = Looks.all[voter]

  <path d="M7 48q1-12 17-12t17 12z" fill={looks.coat}/>
  <ellipse cx="24" cy="25" rx="12" ry="13" fill={looks.skin}/>
  <path d={looks.hair.outline} fill={looks.hair_color}/>
  <circle cx="19.5" cy="24.5" r="1.5" fill="#2b211a"/>
  <circle cx="28.5" cy="24.5" r="1.5" fill="#2b211a"/>
  <path
    d="M21 30.5q3 2.5 6 0"
    fill="none"
    stroke="#2b211a"
    stroke-width="1.2"
    stroke-linecap="round"
  />
}
