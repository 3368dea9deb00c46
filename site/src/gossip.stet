// The gossip, and where on the grid each piece of it goes.
import icons { Icon }
import ./game { game }
import ./prose { Prose }
import ./rules/clue { Clue }
import ./rules/options { Answer }
import ./rules/village { Group, Lane, Voter }
import ./words

pub fn about_lane(gossip: [Clue], lane: Lane) -> List<Clue> {
  gossip.filter(rumor => rumor is :total(group, _, _) and group == Group.lane(lane))
}

// Gossip about two neighbors goes beside the one that it names first.
pub fn about_voter(gossip: [Clue], voter: Voter) -> List<Clue> {
  gossip.filter(rumor => rumor is not :total(_, _, _) and rumor.voters()[0] == voter)
}

pub view Rumor(game: game, rumor: Clue) {
  live verdict = game.verdict(rumor)

  <li class="rumor verdict-{@verdict.name}">
    <Verdict verdict={@verdict}/>
    <span><Prose text={words.sentence(rumor, game.losers)}/></span>
  </li>
}

// Points from a voter's row to the neighbors' rows that have gossip about them.
pub view Mentions(game: game, voter: Voter) {
  live neighbors = Group.village.voters().filter(
    other => about_voter(game.puzzle.evidence.gossip, other)
      .any(rumor => other != voter and rumor.voters().has(voter))
  )

  if not @neighbors.is_empty() {
    <li class="mention">
      <Icon name={icons.corner_down_right}/>
      <span>"See also " {words.names(@neighbors)} "."</span>
    </li>
  }
}

pub view Verdict(verdict: Answer) {
  match verdict {
    :yes => <span class="verdict" role="img" aria-label="Fits"><Icon name={icons.check}/></span>
    :no => <span class="verdict" role="img" aria-label="Broken">
      <Icon name={icons.triangle_alert}/>
    </span>
    :maybe => <span class="verdict"><Icon name={icons.message_circle}/></span>
  }
}
