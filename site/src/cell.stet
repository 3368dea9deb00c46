// A place for one candidate, in a ballot or on the tally sheet. It offers faces until just one is
// left.
import ./art/faces { Face }
import ./game { game }
import ./keys { cursor }
import ./rules/ballot { Candidate }
import ./rules/fate { out_in }
import ./rules/marking { Tool }
import ./rules/marks { Slot, candidates_at }
import ./rules/names { losers_in }
import ./rules/village { name_of }
import ./words

pub view Cell(game: game, cursor: cursor, slot: Slot) {
  live left = match slot {
    :choice(voter, rank) => candidates_at(game.open_ballots[voter], rank)
    :name(round) => losers_in(game.orders, round)
  }

  live is_name = slot is :name(_)

  <div
    class="cell"
    class.name={@is_name}
    class.lit={@is_name and game.highlights.lights_names}
    id={cursor.id_of(slot)}
    role="group"
    aria-label={label_of(slot)}
    aria-description={words.listed(@left.map(words.the), by: "or")}
    tabindex={if cursor.slot == slot { 0 } else { -1 }}
    on.focusin={cursor.rest_at(slot)}
    on.keydown={cursor.press(event)}
    on.contextmenu.prevent={}
  >
    if @left is [only] {
      <Settled label={label_of(slot)} candidate={only} on.reopen={game.reopen(slot)}/>
    } else {
      for candidate in slot.faces() {
        <Choice
          label={face_label(slot, candidate)}
          candidate={candidate}
          is_left={@left.has(candidate)}
          is_crossed={game.grid.has(slot.mark(:cross, candidate))}
          advised={Tool.all.first_where(
            tool => game.highlights.rings.has(slot.mark(tool, candidate))
          )}
          tool={game.tool}
          on.mark={game.toggle(slot.mark(value, candidate))}
        />
      }
    }
  </div>
}

fn label_of(slot: Slot) -> Text {
  match slot {
    :choice(voter, rank) => "{name_of(voter)}'s {rank.name} choice"
    :name(round) => out_in(round).title
  }
}

fn face_label(slot: Slot, candidate: Candidate) -> Text {
  match slot {
    :choice(voter, rank) => "{name_of(voter)}: {candidate.title} {rank.name}"
    :name(round) => "{out_in(round).title}: {candidate.title}"
  }
}

view Settled(label: Str, candidate: Candidate, on.reopen) {
  <button
    class="plain settled {candidate.name}"
    tabindex="-1"
    aria-label="{label} is the {candidate.title}"
    on.click={on.reopen()}
  >
    <Face candidate={candidate}/>
    <span>{candidate.title}</span>
  </button>
}

view Choice(
  label: Str,
  candidate: Candidate,
  is_left: Bool,
  is_crossed: Bool,
  advised: Tool?,
  tool: Tool,
  on.mark: Tool,
) {
  <button
    class="plain choice"
    tabindex="-1"
    class.ruled-out={not is_left}
    class.crossed={is_crossed}
    class.to-place={advised == :place and is_left}
    class.to-cross={advised == :cross and is_left}
    aria-label={label}
    aria-description={if not is_left { "Ruled out" }}
    on.click={on.mark(tool)}
    on.contextmenu={on.mark(:cross)}
  >
    <Face candidate={candidate}/>
  </button>
}
