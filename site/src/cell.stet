// One voter's choice at one rank. It offers all four faces until just one is left.
import ./art/faces { Face }
import ./game { game }
import ./keys { cursor }
import ./rules/ballot { Candidate, Rank }
import ./rules/marks { Mark, Tool, candidates_at }
import ./rules/village { Voter, name_of }
import ./words

pub view Cell(game: game, cursor: cursor, voter: Voter, rank: Rank) {
  live left = candidates_at(game.open_ballots[voter], rank)
  live label = "{name_of(voter)}'s {rank.name} choice"

  <div
    class="cell"
    id="cell-{voter}-{rank.name}"
    role="group"
    aria-label={@label}
    aria-description={words.listed(@left.map(words.the), by: "or")}
    tabindex={if cursor.voter == voter and cursor.rank == rank { 0 } else { -1 }}
    on.focusin={cursor.rest_at(voter, rank)}
    on.contextmenu.prevent={}
  >
    if @left is [only] {
      <button
        class="plain settled {only.name}"
        tabindex="-1"
        aria-label="{@label} is the {only.title}"
        on.click={game.reopen(voter, rank)}
      >
        <Face candidate={only}/>
        <span>{only.title}</span>
      </button>
    } else {
      for candidate in Candidate.all {
        <Choice
          game={game}
          voter={voter}
          rank={rank}
          candidate={candidate}
          is_left={@left.has(candidate)}
        />
      }
    }
  </div>
}

view Choice(game: game, voter: Voter, rank: Rank, candidate: Candidate, is_left: Bool) {
  live is_crossed = game.grid.rows[voter].marks.has(Mark { tool: :cross, rank, candidate })
  live advised = game.advised(voter, rank, candidate)

  fn apply(tool: Tool) { game.toggle(voter, Mark { tool, rank, candidate }) }

  <button
    class="plain choice"
    tabindex="-1"
    class.ruled-out={not is_left}
    class.crossed={@is_crossed}
    class.to-place={@advised == :place}
    class.to-cross={@advised == :cross and is_left}
    aria-label="{name_of(voter)}: {candidate.title} {rank.name}"
    aria-description={if not is_left { "Ruled out" }}
    on.click={apply(game.tool)}
    on.contextmenu={apply(:cross)}
  >
    <Face candidate={candidate}/>
  </button>
}
