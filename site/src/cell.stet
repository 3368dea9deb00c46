// A place for one candidate, in a ballot or on the tally sheet. It offers faces until just one is
// left.
import ./art/faces { Face }
import ./game { game }
import ./keys { cursor, name_cursor }
import ./rules/ballot { Candidate, Rank }
import ./rules/fate { out_in }
import ./rules/marking { Tool }
import ./rules/marks { Mark, candidates_at }
import ./rules/names { NameMark, loser_faces, losers_in }
import ./rules/runoff { Round }
import ./rules/village { Voter, name_of }
import ./words

// One voter's choice at one rank.
pub view Cell(game: game, cursor: cursor, voter: Voter, rank: Rank) {
  live left = candidates_at(game.open_ballots[voter], rank)
  live label = "{name_of(voter)}'s {rank.name} choice"

  <div
    class="cell"
    id="cell-{voter}-{rank.name}"
    role="group"
    aria-label={@label}
    aria-description={words.listed(@left.map(words.the), by: "or")}
    tabindex={if cursor.voter == voter and cursor.rank == rank { 0 } else { -1 }}
    on.focusin={cursor.rest_at(voter, rank)}
    on.keydown={cursor.press(event)}
    on.contextmenu.prevent={}
  >
    if @left is [only] {
      <Settled label={@label} candidate={only} on.reopen={game.reopen(:choice(voter, rank))}/>
    } else {
      for candidate in Candidate.all {
        <Choice
          label="{name_of(voter)}: {candidate.title} {rank.name}"
          candidate={candidate}
          is_left={@left.has(candidate)}
          is_crossed={game.grid.rows[voter].marks.has(Mark { tool: :cross, rank, candidate })}
          advised={game.advised(voter, rank, candidate)}
          tool={game.tool}
          on.mark={game.toggle(:on_row(voter, Mark { tool: value, rank, candidate }))}
        />
      }
    }
  </div>
}

// The eaten name of whoever went out in one round.
pub view NameCell(game: game, cursor: name_cursor, round: Round) {
  live left = losers_in(game.orders, round)
  live label = out_in(round).title
  live is_hinted =
    game.is_hint_explained and game.shown_hint is some(hint) and hint.is_about_names()

  <div
    class="cell name"
    class.lit={@is_hinted}
    id={cursor.id_of(round)}
    role="group"
    aria-label={@label}
    aria-description={words.listed(@left.map(words.the), by: "or")}
    tabindex={if cursor.round == round { 0 } else { -1 }}
    on.focusin={cursor.rest_at(round)}
    on.keydown={cursor.press(event)}
    on.contextmenu.prevent={}
  >
    if @left is [only] {
      <Settled label={@label} candidate={only} on.reopen={game.reopen(:name(round))}/>
    } else {
      for candidate in loser_faces {
        <Choice
          label="{@label}: {candidate.title}"
          candidate={candidate}
          is_left={@left.has(candidate)}
          is_crossed={game.grid.names.marks.has(NameMark { tool: :cross, round, candidate })}
          advised={game.advised_name(round, candidate)}
          tool={game.tool}
          on.mark={game.toggle(:on_names(NameMark { tool: value, round, candidate }))}
        />
      }
    }
  </div>
}

view Settled(label: Str, candidate: Candidate, on.reopen) {
  <button
    class="plain settled {candidate.name}"
    tabindex="-1"
    aria-label="{label} is the {candidate.title}"
    on.click={on.reopen()}
  >
    <Face candidate={candidate}/>
    <span>{candidate.title}</span>
  </button>
}

view Choice(
  label: Str,
  candidate: Candidate,
  is_left: Bool,
  is_crossed: Bool,
  advised: Tool?,
  tool: Tool,
  on.mark: Tool,
) {
  <button
    class="plain choice"
    tabindex="-1"
    class.ruled-out={not is_left}
    class.crossed={is_crossed}
    class.to-place={advised == :place and is_left}
    class.to-cross={advised == :cross and is_left}
    aria-label={label}
    aria-description={if not is_left { "Ruled out" }}
    on.click={on.mark(tool)}
    on.contextmenu={on.mark(:cross)}
  >
    <Face candidate={candidate}/>
  </button>
}
