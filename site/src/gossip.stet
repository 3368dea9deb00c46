// The gossip, as it's printed on the grid.
import icons { Icon }
import ./game { game }
import ./prose { Prose }
import ./rules/clue { Clue }
import ./rules/options { Answer }
import ./rules/village { Group, Voter }
import ./words

pub view Rumor(game: game, rumor: Clue) {
  live verdict = game.verdict(rumor)

  <li class="rumor verdict-{@verdict.name}">
    <Verdict verdict={@verdict}/>
    <span><Prose text={words.sentence(rumor, game.sheet.orders())}/></span>
  </li>
}

// Points from a voter's row to the neighbors' rows that have gossip about them.
pub view Mentions(game: game, voter: Voter) {
  live neighbors = Group.village.voters().filter(
    other => game.puzzle.evidence.gossip_at(:beside(other))
      .any(rumor => other != voter and rumor.voters().has(voter))
  )

  if not @neighbors.is_empty() {
    <li class="mention">
      <Icon name={icons.corner_down_right}/>
      <span>"See also " {words.listed_voters(@neighbors)} "."</span>
    </li>
  }
}

pub view Verdict(verdict: Answer) {
  match verdict {
    :yes => <span class="verdict" role="img" aria-label="Fits"><Icon name={icons.check}/></span>
    :no => <span class="verdict" role="img" aria-label="Broken">
      <Icon name={icons.triangle_alert}/>
    </span>
    :maybe => <span class="verdict"><Icon name={icons.message_circle}/></span>
  }
}
