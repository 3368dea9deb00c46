// The one note that can be up over the tools: when it comes and goes, and what it points out.
import ./rules/clue { Habit }
import ./rules/hint { Hint }
import ./rules/hint_expiry { applies }
import ./rules/marks { Grid, GridMark }
import ./rules/puzzle { Puzzle }
import ./rules/village { Voter }

// A number that's pressed points out its voters, and a voter who's pressed is followed.
pub type Spotlight = number(Habit) | voter(Voter)

pub type Note = hidden | spotlight(Spotlight) | hint(given: Hint, is_explained: Bool)

pub fn Note.toggle_spotlight(edit self, pressed: Spotlight) {
  self = if self == :spotlight(pressed) { :hidden } else { :spotlight(pressed) }
}

// Asking once gives a nudge, and asking again explains it. A solved grid has no hint.
pub fn Note.ask_for_hint(edit self, grid: Grid, puzzle: Puzzle) {
  self = if self is :hint(given, _) {
    :hint(given, true)
  } else if hint.next(puzzle, grid) is some(given) {
    :hint(given, false)
  } else {
    :hidden
  }
}

// A spotlight keeps up with any change to the marks, so it stays.
pub fn Note.put_hint_away(edit self) {
  if self is :hint(_, _) { self = :hidden }
}

// A hint stays up while the player works through it, for as long as it applies.
pub fn Note.keep_up_with(edit self, grid: Grid, puzzle: Puzzle) {
  if self is :hint(given, _) and not applies(given, grid, puzzle) { self = :hidden }
}

// The rows or names that a hint lights up, and the faces that it rings.
pub data Highlights {
  voters: List<Voter> = [],
  lights_names: Bool = false,
  rings: List<GridMark> = [],
}

// Only a hint that's been explained has any.
pub fn Note.highlights(self) -> Highlights {
  :hint(given, true) = self else return Highlights {}
  rings = if given is :deduction(found) { found.step.marks() } else { [] }
  match given.subject() {
    :rows(voters) => Highlights { voters, rings }
    :names(_) => Highlights { lights_names: true, rings }
  }
}
