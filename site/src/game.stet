// The state of one puzzle while it's being played.
import storage
import extra/undo
import ./keys { cell_id }
import ./note { Note, Spotlight }
import ./progress { Progress }
import ./rules/clue { Clue }
import ./rules/fate { Fate }
import ./rules/hint { Hint }
import ./rules/hint_expiry { applies }
import ./rules/hint_marking { follow }
import ./rules/marking { Tool }
import ./rules/marks { Entry, Grid, GridMark, Slot }
import ./rules/options { Answer }
import ./rules/runoff { Round }
import ./rules/setter
import ./rules/sheet { Votes }
import ./villages { Village }

// The id of the first thing that a hint would change. For a wrong name, that's the middle one.
fn place_of(given: Hint) -> HtmlName {
  match given.subject() {
    :rows(voters) => "voter-{voters[0]}"
    :names(round) => cell_id(:name(round else 1))
  }
}

// Undo goes back, and Redo goes forward.
pub type Direction = back | forward

pub helper game(village: Village) {
  var history = undo.History<Grid>.new()
  pub var tool = Tool.place

  pub var note = Note.hidden
  tested claim if @note is :hint(shown, _) { applies(shown, @grid, @puzzle) }

  // The ballots and names whose count is being shown.
  pub var counting: Entry? = none
  tested claim if @counting is some(entry) { @grid.entry(@sheet) == entry }

  live saved = storage.slot(
    "village/{village.level.name}/{village.number}",
    Progress {},
    on.outside_change: yield_to_other_tab(),
  )

  pub live puzzle = setter.make(village.level, village.number)
  pub live sheet = @puzzle.evidence.sheet
  pub live grid = @saved.value.grid
  pub live open_ballots = @grid.options()
  pub live orders = @grid.orders(@sheet)
  pub live is_blank = @grid == Grid.blank()

  pub live is_solved = @grid.entry(@sheet)
    == Entry { ballots: @puzzle.answer, named: @puzzle.losers }

  pub live can_undo = @history.can_undo()
  pub live can_redo = @history.can_redo()

  pub live spotlight: Spotlight? = if @note is :spotlight(pressed) { some(pressed) } else { none }
  pub live highlights = @note.highlights()

  // Whether the marks so far keep the clue, break it or leave it open.
  pub fn verdict(clue: Clue) -> Answer { options.judge(@open_ballots, clue, @orders) }

  // Once another tab has changed the grid, an Undo here would erase its work.
  fn yield_to_other_tab() {
    @history.clear()
    @counting = none
    @note.put_hint_away()
  }

  fn save(next: Grid) {
    @saved.change(it => it.grid = next)
    @note.keep_up_with(next, @puzzle)
  }

  // Changes the grid, as one step for Undo.
  fn change(make_change: fn(edit Grid)) {
    // A tab that was asleep may not have heard of another's marks.
    @saved.read_again()
    var next = copy @grid
    make_change(edit next)
    if next == @grid { return }
    @history.record(@grid)
    save(next)
  }

  pub fn add(mark: GridMark) { change(it => it.add(mark)) }

  pub fn toggle(mark: GridMark) { change(it => it.toggle(mark)) }

  pub fn reopen(slot: Slot) { change(it => it.reopen(slot)) }

  // Clear, Undo and Redo change marks that the player may not be looking at, so they put any hint
  // away.
  pub fn clear(asked_about: Grid) {
    @note.put_hint_away()

    // A tab that was asleep may find marks that the player wasn't asked about, and those stay.
    change(it => if it == asked_about { it = Grid.blank() })
  }

  pub fn retrace(direction: Direction) {
    @note.put_hint_away()
    @saved.read_again()
    var next = copy @grid
    has_moved = match direction {
      :back => @history.undo(edit next)
      :forward => @history.redo(edit next)
    }

    if has_moved { save(next) }
  }

  pub fn guess(round: Round, fate: Fate) -> Votes? { @saved.value.guess(@sheet, round, fate) }

  pub fn set_guess(round: Round, fate: Fate, guessed: Votes?) {
    printed = @sheet
    @saved.change(it => it.set_guess(printed, round, fate, guessed))
  }

  pub fn start_count() { @counting = @grid.entry(@sheet) }

  pub fn end_count() { @counting = none }

  pub fn pick_tool(picked: Tool) { @tool = picked }

  pub fn toggle_spotlight(pressed: Spotlight) {
    claim never uses Storage

    @note.toggle_spotlight(pressed)
  }

  pub fn hide_note() {
    claim never uses Storage

    @note = :hidden
  }

  pub fn ask_for_hint() {
    @note.ask_for_hint(@grid, @puzzle)
    if @note is :hint(shown, true) { Window.scroll_into_view(place_of(shown)) }
  }

  pub fn follow_hint() {
    :hint(followed, _) = @note else return
    solved = @puzzle
    change(it => follow(followed, edit it, solved))
  }
}
