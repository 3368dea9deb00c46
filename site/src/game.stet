// The state of one puzzle while it's being played.
import storage
import extra/undo
import ./keys { cell_id }
import ./progress { Progress }
import ./rules/ballot { Candidate }
import ./rules/clue { Clue, Habit }
import ./rules/fate { Fate }
import ./rules/hint { Hint }
import ./rules/hint_expiry { applies }
import ./rules/hint_marking { follow }
import ./rules/marking { Tool }
import ./rules/marks { Entry, Grid, GridMark, Slot }
import ./rules/options { Answer }
import ./rules/runoff { Round }
import ./rules/setter
import ./rules/sheet { Votes }
import ./rules/village { Voter }
import ./villages { Village }

// A number that's pressed points out its voters, and a voter who's pressed is followed.
pub type Spotlight = number(Habit) | voter(Voter)

// The id of the first thing that a hint would change. For a wrong name, that's the middle one.
fn place_of(given: Hint) -> HtmlName {
  match given.subject() {
    :rows(voters) => "voter-{voters[0]}"
    :names(round) => cell_id(:name(round else 1))
  }
}

pub helper game(village: Village) {
  var history = undo.History<Grid>.new()
  pub var tool = Tool.place

  // There's one note at a time.
  pub var spotlight: Spotlight? = none
  tested claim @spotlight is none or @shown_hint is none

  // A hint stays up while the player works through it, until it no longer applies or they hide it.
  pub var shown_hint: Hint? = none
  pub var is_hint_explained = false
  tested claim if @shown_hint is some(shown) { applies(shown, @grid, @puzzle) }

  // The ballots and names whose count is being shown.
  pub var counting: Entry? = none
  tested claim if @counting is some(entry) { @grid.entry(@sheet) == entry }

  live saved = storage.slot(
    "village/{village.level.name}/{village.number}",
    Progress {},
    on.outside_change: yield_to_other_tab(),
  )

  pub live puzzle = setter.make(village.level, village.number)
  pub live sheet = @puzzle.evidence.sheet
  pub live grid = @saved.value.grid
  pub live open_ballots = @grid.options()
  pub live orders = @grid.orders(@sheet)
  pub live is_blank = @grid == Grid.blank()

  pub live is_solved = @grid.entry(@sheet)
    == Entry { ballots: @puzzle.answer, named: @puzzle.losers }

  pub live can_undo = @history.can_undo()
  pub live can_redo = @history.can_redo()

  // Whether the marks so far keep the clue, break it or leave it open.
  pub fn verdict(clue: Clue) -> Answer { options.judge(@open_ballots, clue, @orders) }

  // Once another tab has changed the grid, an Undo here would erase its work.
  fn yield_to_other_tab() {
    @history.clear()
    @counting = none
    @shown_hint = none
  }

  fn save(next: Grid) {
    @saved.change(it => it.grid = next)
    if @shown_hint is some(shown) and not applies(shown, next, @puzzle) { @shown_hint = none }
  }

  // Changes the grid, as one step for Undo.
  fn change(make_change: fn(edit Grid)) {
    // A tab that was asleep may not have heard of another's marks.
    @saved.read_again()
    var next = copy @grid
    make_change(edit next)
    if next == @grid { return }
    @history.record(@grid)
    save(next)
  }

  pub fn add(mark: GridMark) { change(it => it.add(mark)) }

  pub fn toggle(mark: GridMark) { change(it => it.toggle(mark)) }

  pub fn reopen(slot: Slot) { change(it => it.reopen(slot)) }

  // These three change marks that the player may not be looking at, so they put any hint away.
  pub fn clear(asked_about: Grid) {
    @shown_hint = none

    // A tab that was asleep may find marks that the player wasn't asked about, and those stay.
    change(it => if it == asked_about { it = Grid.blank() })
  }

  pub fn step_back() {
    @shown_hint = none
    @saved.read_again()
    var next = copy @grid
    if @history.undo(edit next) { save(next) }
  }

  pub fn step_forward() {
    @shown_hint = none
    @saved.read_again()
    var next = copy @grid
    if @history.redo(edit next) { save(next) }
  }

  pub fn guess(round: Round, fate: Fate) -> Votes? { @saved.value.guess(@sheet, round, fate) }

  pub fn set_guess(round: Round, fate: Fate, guessed: Votes?) {
    printed = @sheet
    @saved.change(it => it.set_guess(printed, round, fate, guessed))
  }

  pub fn start_count() { @counting = @grid.entry(@sheet) }

  pub fn end_count() { @counting = none }

  pub fn pick_tool(picked: Tool) { @tool = picked }

  pub fn toggle_spotlight(pressed: Spotlight) {
    claim never uses Storage

    @spotlight = if @spotlight == pressed { none } else { some(pressed) }
    @shown_hint = none
  }

  pub fn hide_notes() {
    claim never uses Storage

    @spotlight = none
    @shown_hint = none
  }

  // Asking once gives a nudge, and asking again explains it.
  pub fn ask_for_hint() {
    @spotlight = none
    if @shown_hint is some(shown) {
      Window.scroll_into_view(place_of(shown))
      @is_hint_explained = true
    } else {
      @shown_hint = hint.next(@puzzle, @grid)
      @is_hint_explained = false
    }
  }

  pub fn follow_hint() {
    (followed, solved) = (@shown_hint else return, @puzzle)
    change(it => follow(followed, edit it, solved))
  }

  // The mark that an explained hint advises for this face.
  pub fn advised(slot: Slot, candidate: Candidate) -> Tool? {
    if not @is_hint_explained { return none }
    some(:deduction(found)) = @shown_hint else return none
    Tool.all.first_where(it => found.step.marks().has(slot.mark(it, candidate)))
  }
}
