// What's saved of one village. The puzzle itself isn't, since the setter makes it again from its
// level and number.
import json { Json }
import ./rules/ballot { Candidate }
import ./rules/fate { Fate }
import ./rules/marks { Grid }
import ./rules/runoff { Round }
import ./rules/sheet { Sheet, Votes }

// A number that the player has pencilled into a hole in the tally sheet. Its row is saved as a
// candidate, who's the one that's printed there. If the names are eaten, the Baker, the Squire and
// the Vicar stand for the three rows in turn, whoever really has them or is marked there.
pub data Guess { round: Round, row_key: Candidate, votes: Votes }

Guess is Json { row_key as "candidate" }

fn key_of_row(sheet: Sheet, fate: Fate) -> Candidate {
  fate.holder(sheet.printed_losers else [:baker, :squire, :vicar])
}

pub data Progress { grid: Grid = Grid.blank(), guesses: List<Guess> = [] }

pub Progress is Json

pub fn Progress.guess(self, sheet: Sheet, round: Round, fate: Fate) -> Votes? {
  row_key = key_of_row(sheet, fate)
  @guesses.first_where(it => it.round == round and it.row_key == row_key)?.votes
}

pub fn Progress.set_guess(edit self, sheet: Sheet, round: Round, fate: Fate, guessed: Votes?) {
  row_key = key_of_row(sheet, fate)
  @guesses.retain(other => other.round != round or other.row_key != row_key)
  if guessed is some(votes) { @guesses.push(Guess { round, row_key, votes }) }
}
