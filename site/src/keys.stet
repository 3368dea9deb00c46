// The keyboard: shortcuts for the tools, and a cursor that moves over the ballots or the names.
import widgets/shortcuts { Command }
import ./game { game }
import ./rules/ballot { Candidate, Rank }
import ./rules/marking { Tool }
import ./rules/marks { Slot }
import ./rules/runoff { Round }
import ./rules/village { Voter }

pub type Shortcut = undo | redo | hint | switch_tool | hide_note

pub const tool_keys: List<Command<Shortcut>> = [
  Command { id: :undo, label: "Undo", keys: "mod+z" },
  Command { id: :redo, label: "Redo", keys: "mod+shift+z" },
  Command { id: :hint, label: "Hint", keys: "h" },
  Command { id: :switch_tool, label: "Switch between Place and Cross out", keys: "x" },
  Command { id: :hide_note, label: "Hide a hint or a note", keys: "escape" },
]

// The whole page listens, and it outlasts each game, so a shortcut waits here for the game to run.
var tool_listener = shortcuts.Listener()
var waiting = Deque<Shortcut>()

pub fn hear(event: KeyEvent) {
  // An Escape that's still held after it has closed a dialog mustn't hide the hint too.
  if event.repeat and event.key == "Escape" { return }
  if @tool_listener.press(event, tool_keys) is some(shortcut) { @waiting.push_back(shortcut) }
}

pub helper tool_shortcuts(game: game) {
  task obey {
    loop {
      await until not @waiting.is_empty()
      while @waiting.pop_front() is some(shortcut) { run(game, shortcut) }
    }
  }
}

fn run(game: game, shortcut: Shortcut) {
  match shortcut {
    :undo => game.retrace(:back)
    :redo => game.retrace(:forward)
    :hint => game.ask_for_hint()
    :switch_tool => game.pick_tool(if game.tool == :place { :cross } else { :place })
    :hide_note => game.hide_note()
  }
}

type CellKey = move(down: Int, right: Int) | mark(Tool, Candidate) | reopen

const cell_keys: List<Command<CellKey>> = [
  Command { id: :move(-1, 0), label: "Up", keys: "up" },
  Command { id: :move(1, 0), label: "Down", keys: "down" },
  Command { id: :move(0, -1), label: "Left", keys: "left" },
  Command { id: :move(0, 1), label: "Right", keys: "right" },
  Command { id: :reopen, label: "Take back", keys: "backspace" },
  Command { id: :reopen, label: "Take back", keys: "delete" },
]
  + Candidate.all.flat_map(candidate => [
    Command {
      id: CellKey.mark(:place, candidate),
      label: "Place",
      keys: candidate.name.first_bytes(1),
    },
    Command {
      id: CellKey.mark(:cross, candidate),
      label: "Cross out",
      keys: "shift+{candidate.name.first_bytes(1)}",
    },
  ])

// A phone draws the tally sheet a second time, over the grid.
pub type SheetCopy = page | drawer

pub fn cell_id(slot: Slot, sheet_copy: SheetCopy = :page) -> HtmlName {
  match slot {
    :choice(voter, rank) => "cell-{voter}-{rank.name}"
    :name(round) => "name-{sheet_copy.name}-{round}"
  }
}

// The ballots are a table, and the names are one column. There's nothing past their edges.
fn moved(slot: Slot, down: Int, right: Int) -> Slot? {
  match slot {
    :choice(voter, rank) =>
      some(:choice(try Voter.of(voter + down), try Rank.all.get(Int(rank) + right)))
    :name(round) => some(:name(try Round.of(round + down)))
  }
}

// Moving on after a letter lets a whole ballot, or all of the names, be typed as a word.
fn next_to_type(slot: Slot) -> Slot? {
  match slot {
    :choice(voter, :last) => moved(:choice(voter, :first), 1, 0)
    :choice(_, _) => moved(slot, 0, 1)
    :name(_) => moved(slot, 1, 0)
  }
}

// The ballots have one of these, and so does each copy of the names. The Tab key stops at only one
// of its cells, which is the one that last had the focus.
pub helper cursor(game: game, start: Slot, sheet_copy: SheetCopy = :page) {
  pub var slot = start
  var listener = shortcuts.Listener()

  pub fn id_of(cell: Slot) -> HtmlName { cell_id(cell, sheet_copy: sheet_copy) }

  pub fn rest_at(cell: Slot) { @slot = cell }

  pub fn press(event: KeyEvent) {
    match @listener.press(event, cell_keys) else return {
      :move(down, right) => go_to(moved(@slot, down, right))
      :reopen => game.reopen(@slot)
      :mark(_, candidate) if not @slot.faces().has(candidate) => {}
      :mark(:cross, candidate) => game.toggle(@slot.mark(:cross, candidate))
      :mark(:place, candidate) => {
        game.add(@slot.mark(:place, candidate))
        go_to(next_to_type(@slot))
      }
    }
  }

  fn go_to(cell: Slot?) {
    rest_at(cell else return)
    Window.focus(id_of(@slot))
  }
}
