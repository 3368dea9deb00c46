// The tools, which stay at the bottom of the window.
import icons { Icon }
import widgets/dialog
import ./game { game }
import ./note_views { ShownNote }
import ./paperwork { Paperwork }
import ./rules/village { voter_count }

pub view Dock(game: game) {
  <div class="dock">
    <div role="status"><ShownNote game={game}/></div>
    <div class="tools" class.nameless={game.sheet.has_eaten_names()}>
      <ToolSwitch game={game}/>
      <button
        class="ghost icon"
        aria-label="Undo"
        data-tip="Undo"
        disabled={not game.can_undo}
        on.click={game.retrace(:back)}
      >
        <Icon name={icons.undo_2}/>
      </button>
      <button
        class="ghost icon"
        aria-label="Redo"
        data-tip="Redo"
        disabled={not game.can_redo}
        on.click={game.retrace(:forward)}
      >
        <Icon name={icons.redo_2}/>
      </button>
      <ClearButton game={game}/>
      <NumbersButton game={game}/>
      <HintButton game={game}/>
      <CountButton game={game}/>
    </div>
  </div>
}

view ToolSwitch(game: game) {
  <div class="segmented" role="group" aria-label="What a click does">
    <button aria-pressed={game.tool == :place} on.click={game.pick_tool(:place)}>
      <Icon name={icons.stamp}/>"Place"
    </button>
    <button
      aria-pressed={game.tool == :cross}
      data-tip="Or right-click a face"
      on.click={game.pick_tool(:cross)}
    >
      <Icon name={icons.slash}/>"Cross out"
    </button>
  </div>
}

// The question goes when this view does, so it never outlasts its village.
view ClearButton(game: game) {
  action ask() {
    skip if running

    asked_about = copy game.grid
    is_sure = await dialog.confirm(
      "Clear this village's grid?",
      accept: "Clear it",
      decline: "Keep my marks",
      is_destructive: true,
    )

    if is_sure { game.clear(asked_about) }
  }

  // If another tab changes the marks, they're no longer the ones that were asked about.
  task withdraw {
    restart on game.grid

    ask.stop()
  }

  <button
    class="ghost icon"
    aria-label="Clear the grid"
    data-tip="Clear the grid"
    disabled={game.is_blank}
    on.click={ask()}
  >
    <Icon name={icons.eraser}/>
  </button>
}

// In a narrow window the numbers scroll out of sight, so this brings them up over the grid.
view NumbersButton(game: game) {
  var is_open = false

  // Pressing a number points its voters out on the grid, so the drawer gets out of the way.
  task close_on_spotlight {
    restart on game.spotlight

    @is_open = false
  }

  <button class="ghost icon numbers" aria-label="Show the numbers" on.click={@is_open = true}>
    <Icon name={icons.tally_5}/>
  </button>
  if @is_open {
    <dialog.Sheet
      class="drawer"
      side={:bottom}
      aria-label="The numbers"
      on.close={@is_open = false}
    >
      <Paperwork game={game} sheet_copy={:drawer}/>
      <div class="drawer-tools">
        // The dock can't be reached from here, and names may need crossing out.
        if game.sheet.has_eaten_names() { <ToolSwitch game={game}/> }
        <button autofocus on.click={@is_open = false}>"Back to the grid"</button>
      </div>
    </dialog.Sheet>
  }
}

view HintButton(game: game) {
  <button class="ghost hint-button" disabled={game.is_solved} on.click={game.ask_for_hint()}>
    <Icon name={icons.lightbulb}/>"Hint"
  </button>
}

view CountButton(game: game) {
  live filled = game.open_ballots.count(choices => choices.size == 1)
  live lacks_names = game.orders.size > 1

  if @filled == voter_count and not @lacks_names {
    <button class="primary count" on.click={game.start_count()}>
      <Icon name={icons.vote}/>"Count the ballots"
    </button>
  } else {
    <button class="count" disabled>
      "{@filled} of {voter_count} ballots"
      if @lacks_names { ", and names are missing" }
    </button>
  }
}
