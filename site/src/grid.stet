// The grid of voters against ranks, with the gossip about each voter beside their row.
import ./art/portraits { Portrait }
import ./cell { Cell }
import ./game { game }
import ./gossip { Rumor }
import ./keys { cursor }
import ./rules/ballot { Rank }
import ./rules/options { answer_for }
import ./rules/village { Group, Lane, Voter, name_of }

pub view BallotGrid(game: game) {
  live keyboard = cursor(game, :choice(0, :first))

  <div class="lanes">
    for lane in Lane.all { <LaneRows game={game} cursor={@keyboard} lane={lane}/> }
  </div>
}

view LaneRows(game: game, cursor: cursor, lane: Lane) {
  <section class="lane" aria-label={lane.title}>
    <header>
      <h2>{lane.title}</h2>
      <div class="ranks" aria-hidden="true">
        for rank in Rank.all { <span>{rank.name}</span> }
      </div>
      <ul class="gossip">
        for index, rumor in game.puzzle.evidence.gossip_at(:over(lane)) key index {
          <Rumor game={game} rumor={rumor}/>
        }
      </ul>
    </header>
    for voter in Group.lane(lane).voters() { <VoterRow game={game} cursor={cursor} voter={voter}/> }
  </section>
}

view VoterRow(game: game, cursor: cursor, voter: Voter) {
  live answer = if game.spotlight is some(:number(habit)) {
    some(answer_for(game.open_ballots[voter], habit, game.orders))
  } else {
    none
  }

  live is_followed = game.spotlight == some(:voter(voter))
  live is_hinted = game.highlights.voters.has(voter)

  <div
    class="voter"
    id="voter-{voter}"
    class.lit={@answer == :yes or @is_followed or @is_hinted}
    class.unlit={@answer == :no}
    role="group"
    aria-label="{name_of(voter)}'s ballot"
  >
    <div class="who">
      <button
        class="plain"
        aria-label="Follow {name_of(voter)}'s ballot"
        aria-pressed={@is_followed}
        on.click={game.toggle_spotlight(:voter(voter))}
      >
        <Portrait voter={voter}/>
        <span>{name_of(voter)}</span>
      </button>
      if @answer is some(known) {
        <span class="answer answer-{known.name}">{known.name}</span>
      }
    </div>
    <div class="ranks">
      for rank in Rank.all {
        <Cell game={game} cursor={cursor} slot={:choice(voter, rank)}/>
      }
    </div>
    <ul class="gossip">
      for index, rumor in game.puzzle.evidence.gossip_at(:beside(voter)) key index {
        <Rumor game={game} rumor={rumor}/>
      }
      <gossip.Mentions game={game} voter={voter}/>
    </ul>
  </div>
}
