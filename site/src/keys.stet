// The keyboard: shortcuts for the tools, and cursors that move over the ballots and the names.
import widgets/shortcuts { Command }
import ./game { game }
import ./rules/ballot { Candidate, Rank }
import ./rules/marking { Tool }
import ./rules/marks { Mark }
import ./rules/names { NameMark }
import ./rules/runoff { Round }
import ./rules/village { Voter }

pub type Shortcut = undo | redo | hint | switch_tool | hide_notes

pub const tool_keys: List<Command<Shortcut>> = [
  Command { id: :undo, label: "Undo", keys: "mod+z" },
  Command { id: :redo, label: "Redo", keys: "mod+shift+z" },
  Command { id: :hint, label: "Hint", keys: "h" },
  Command { id: :switch_tool, label: "Switch between Place and Cross out", keys: "x" },
  Command { id: :hide_notes, label: "Hide a hint or a note", keys: "escape" },
]

// The whole page listens, and it outlasts each game, so a shortcut waits here for the game to run.
var tool_listener = shortcuts.Listener()
var waiting = Deque<Shortcut>()

pub fn hear(event: KeyEvent) {
  // An Escape that's still held after it has closed a dialog mustn't hide the hint too.
  if event.repeat and event.key == "Escape" { return }
  if @tool_listener.press(event, tool_keys) is some(shortcut) { @waiting.push_back(shortcut) }
}

pub helper tool_shortcuts(game: game) {
  task obey {
    loop {
      await until not @waiting.is_empty()
      while @waiting.pop_front() is some(shortcut) { run(game, shortcut) }
    }
  }
}

fn run(game: game, shortcut: Shortcut) {
  match shortcut {
    :undo => game.step_back()
    :redo => game.step_forward()
    :hint => game.ask_for_hint()
    :switch_tool => game.pick_tool(if game.tool == :place { :cross } else { :place })
    :hide_notes => game.hide_notes()
  }
}

type CellKey = move(down: Int, right: Int) | mark(Tool, Candidate) | reopen

const cell_keys: List<Command<CellKey>> = [
  Command { id: :move(-1, 0), label: "Up", keys: "up" },
  Command { id: :move(1, 0), label: "Down", keys: "down" },
  Command { id: :move(0, -1), label: "Left", keys: "left" },
  Command { id: :move(0, 1), label: "Right", keys: "right" },
  Command { id: :reopen, label: "Take back", keys: "backspace" },
  Command { id: :reopen, label: "Take back", keys: "delete" },
]
  + Candidate.all.flat_map(candidate => [
    Command {
      id: CellKey.mark(:place, candidate),
      label: "Place",
      keys: candidate.name.first_bytes(1),
    },
    Command {
      id: CellKey.mark(:cross, candidate),
      label: "Cross out",
      keys: "shift+{candidate.name.first_bytes(1)}",
    },
  ])

// The Tab key stops at only one cell, which is the one that last had the focus.
pub helper cursor(game: game) {
  pub var voter: Voter = 0
  pub var rank = Rank.first
  var listener = shortcuts.Listener()

  pub fn rest_at(row: Voter, column: Rank) { (@voter, @rank) = (row, column) }

  pub fn press(event: KeyEvent) {
    match @listener.press(event, cell_keys) else return {
      :move(down, right) => go_to(@voter + down, Int(@rank) + right)
      :reopen => game.reopen(:choice(@voter, @rank))
      :mark(:cross, candidate) =>
        game.toggle(:on_row(@voter, Mark { tool: :cross, rank: @rank, candidate }))
      :mark(:place, candidate) => {
        game.add(:on_row(@voter, Mark { tool: :place, rank: @rank, candidate }))

        // Moving on lets a whole ballot be typed as a word.
        if @rank == :last { go_to(@voter + 1, 0) } else { go_to(@voter, Int(@rank) + 1) }
      }
    }
  }

  // At the edge of the grid, the cursor stays where it is.
  fn go_to(row: Int, column: Int) {
    rest_at(Voter.of(row) else return, Rank.all.get(column) else return)
    Window.focus("cell-{@voter}-{@rank.name}")
  }
}

// A phone draws the tally sheet a second time, over the grid.
pub type SheetCopy = page | drawer

pub fn name_id(sheet_copy: SheetCopy, round: Round) -> HtmlName { "name-{sheet_copy.name}-{round}" }

// The same keys mark the eaten names, which are a column of three cells.
pub helper name_cursor(game: game, sheet_copy: SheetCopy) {
  pub var round: Round = 0
  var listener = shortcuts.Listener()

  pub fn id_of(row: Round) -> HtmlName { name_id(sheet_copy, row) }

  pub fn rest_at(row: Round) { @round = row }

  pub fn press(event: KeyEvent) {
    match @listener.press(event, cell_keys) else return {
      :move(down, _) => go_to(@round + down)
      :reopen => game.reopen(:name(@round))
      :mark(_, :goat) => {}
      :mark(:cross, candidate) =>
        game.toggle(:on_names(NameMark { tool: :cross, round: @round, candidate }))
      :mark(:place, candidate) => {
        game.add(:on_names(NameMark { tool: :place, round: @round, candidate }))
        go_to(@round + 1)
      }
    }
  }

  fn go_to(row: Int) {
    rest_at(Round.of(row) else return)
    Window.focus(id_of(@round))
  }
}
