import ./words

// A text in which each candidate's name has their color.
pub view Prose(text: Str) {
  for index, piece in words.pieces(text) key index {
    match piece {
      :plain(run) => "{run}"
      :name(candidate) => <b class="candidate {candidate.name}">{candidate.title}</b>
    }
  }
}
