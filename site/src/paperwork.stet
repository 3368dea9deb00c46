// The clerk's numbers: the tally sheet and the head-to-head totals.
import fields
import extra/data_table
import ./art/faces { Face }
import ./cell { Cell }
import ./game { game }
import ./gossip { Verdict }
import ./keys { SheetCopy, cursor }
import ./prose { Prose }
import ./rules/ballot { Candidate }
import ./rules/clue { Habit }
import ./rules/evidence { HeadToHead }
import ./rules/fate { Fate, out_in }
import ./rules/options { Answer }
import ./rules/runoff { Round }
import ./rules/sheet { Votes }
import ./rules/trail { counts_toward }
import ./rules/village { voter_count }
import ./words

data SheetRow { fate: Fate }

SheetRow is fields.Fields

const round_fields: List<Text> = ["round_1", "round_2", "round_3"]

pub view Paperwork(game: game, sheet_copy: SheetCopy) {
  <TallySheet game={game} sheet_copy={sheet_copy}/>
  <HeadToHeads game={game}/>
}

view TallySheet(game: game, sheet_copy: SheetCopy) {
  live keyboard = cursor(game, :name(0), sheet_copy: sheet_copy)
  live rows = game.sheet.rows().map(fate => SheetRow { fate })
  live columns = [data_table.column("fate", "Candidate", sortable: false)] + List.filled_by(
    round_fields.size,
    round => data_table.column(
      round_fields[round],
      "Round {round + 1}",
      sortable: false,
      has_data: false,
    ),
  )
  live table = data_table.table(@rows, row => row.fate.name, @columns)

  <section
    class="paper tally-sheet"
    class.nameless={game.sheet.has_eaten_names()}
    aria-label="The tally sheet"
  >
    <h2>"The tally sheet"</h2>
    if game.sheet.has_eaten_names() {
      <p>"The goat has eaten two numbers, and the losers' names. Pick a face for each row."</p>
    } else {
      <p>"The goat has eaten some of it. Pencil in what you can work out."</p>
    }
    <data_table.Table table={@table} label="Votes in each round" cards={false}>
      view cell(row, field) {
        if round_fields.find(field) is some(round) {
          <SheetCell game={game} round={round} fate={row.fate}/>
        } else if row.fate.settled(game.sheet.orders()) is some(candidate) {
          <Badge candidate={candidate}/>
        } else {
          // Only a loser's name is ever eaten, and it's marked by the round that they went out in.
          <span class="fate" aria-hidden="true">{row.fate.title}</span>
          <Cell game={game} cursor={@keyboard} slot={:name(row.fate.last_round)}/>
        }
      }
    </data_table.Table>
    <OrderOfLosers game={game}/>
  </section>
}

// The stamps say this too, but ballots can break it while they fit every number and rumor.
view OrderOfLosers(game: game) {
  live verdict = game.verdict(:order_of_losers)

  <p class="order verdict-{@verdict.name}">
    <Verdict verdict={@verdict}/>
    <span><Prose text={words.sentence(:order_of_losers, game.orders)}/></span>
  </p>
}

view Badge(candidate: Candidate) {
  <span class="name-tag candidate {candidate.name}">
    <Face candidate={candidate}/>{candidate.title}
  </span>
}

view SheetCell(game: game, round: Round, fate: Fate) {
  live printed = fate.settled(game.sheet.orders())
  live label = "{@printed?.title else fate.title} in round {round + 1}"
  live answer = if game.spotlight is some(:voter(voter)) {
    some(counts_toward(game.open_ballots[voter], round, fate, game.orders))
  } else {
    none
  }

  if fate.is_standing(round) {
    <div
      class="entry tally-{round + 1}-{@printed?.name else fate.name}"
      class.following={@answer is not none}
      class.dimmed={@answer == :no}
    >
      if game.sheet.number(round, fate) is some(votes) {
        <Figure game={game} habit={:counts_for_row(round, fate)} total={votes} label={@label}/>
      } else {
        <Hole game={game} round={round} fate={fate} label={@label}/>
      }
      if @answer is some(known) and known != :no {
        <span class="answer answer-{known.name}">{known.name}</span>
      }
      if fate == out_in(round) { <span class="stamp">"out"</span> }
      if round == 2 and fate == :goat { <span class="stamp elected">"mayor"</span> }
    </div>
  }
}

// A number that's been eaten. What the player writes in it is only a note.
view Hole(game: game, round: Round, fate: Fate, label: Str) {
  live guess = game.guess(round, fate)
  live habit = Habit.counts_for_row(round, fate)

  // Text that can't be a number of votes is refused, and the box goes back to what it had.
  fn pencil(text: Str) {
    votes = read_votes(text)
    if votes is not none or text.is_blank() { game.set_guess(round, fate, votes) }
  }

  <span class="bite">
    <input
      inputmode="numeric"
      maxlength="2"
      placeholder="?"
      autocomplete="off"
      aria-label="Your number for {label}"
      aria-description={check(game, @habit, @guess).read_out()}
      value={@guess.map(votes => "{votes}") else ""}
      on.input={pencil(value)}
    />
  </span>
  <Figure game={game} habit={@habit} total={@guess} label={label} is_eaten/>
}

fn read_votes(text: Str) -> Votes? { Votes.of(try text.trim().parse_digits(10)) }

// How a number stands against the marks so far.
data Standing { found: Int, verdict: Answer }

fn check(game: game, habit: Habit, total: Votes?) -> Standing {
  Standing {
    found: options.count_sure(game.open_ballots, habit, game.orders),
    verdict: total.map(votes => game.verdict(:total(:village, habit, votes))) else Answer.maybe,
  }
}

// A screen reader skips what's inside a labeled button, so it's told this.
fn Standing.read_out(self) -> Text {
  match @verdict {
    :yes => "Fits, {@found} found"
    :no => "Broken, {@found} found"
    :maybe => "{@found} found"
  }
}

// A total, with how many of its voters the marks have found. Pressing it points them out.
view Figure(game: game, habit: Habit, total: Votes?, label: Str, is_eaten: Bool = false) {
  live standing = check(game, habit, total)
  live verdict = @standing.verdict
  live shown = if is_eaten { "eaten" } else { "{total else 0}" }

  <button
    class="plain figure verdict-{@verdict.name}"
    aria-label="{label}: {@shown}"
    aria-description={@standing.read_out()}
    aria-pressed={game.spotlight == some(:number(habit))}
    on.click={game.toggle_spotlight(:number(habit))}
  >
    if not is_eaten { <strong>{@shown}</strong> }
    <small>
      if @verdict != :maybe { <Verdict verdict={@verdict}/> }
      "{@standing.found} found"
    </small>
  </button>
}

view HeadToHeads(game: game) {
  <section class="paper" aria-label="Head to head">
    <h2>"Head to head"</h2>
    <p>"How many ranked each of a pair above the other, however low down."</p>
    <ul class="pairs">
      for index, pair in game.puzzle.evidence.head_to_heads key index {
        <li>
          <Side game={game} upper={pair.upper} lower={pair.lower} votes={pair.votes}/>
          <i>"v."</i>
          <Side game={game} upper={pair.lower} lower={pair.upper} votes={voter_count - pair.votes}/>
        </li>
      }
    </ul>
  </section>
}

view Side(game: game, upper: Candidate, lower: Candidate, votes: Votes) {
  <div class="side">
    <Badge candidate={upper}/>
    <Figure
      game={game}
      habit={:prefers(upper, lower)}
      total={votes}
      label="{upper.title} above {lower.title}"
    />
  </div>
}
