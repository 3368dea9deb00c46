// The Hint button, and the note that it brings up.
import icons { Icon }
import ./game { game }
import ./hint_words
import ./prose { Prose }
import ./rules/hint { Hint }

pub view HintButton(game: game) {
  <button class="ghost hint-button" disabled={game.is_solved} on.click={game.ask_for_hint()}>
    <Icon name={icons.lightbulb}/>"Hint"
  </button>
}

pub view HintNote(game: game, hint: Hint) {
  <div class="note hint">
    // The words may have to be scrolled, so the keyboard can reach them.
    <p tabindex={if game.is_hint_explained { 0 }}>
      <Prose
        text={
          if game.is_hint_explained {
            hint_words.explanation(hint, game.sheet)
          } else {
            hint_words.nudge(hint)
          }
        }
      />
    </p>
    if not game.is_hint_explained {
      <button class="small" on.click={game.ask_for_hint()}>"Tell me more"</button>
    } else {
      <button class="small" on.click={game.follow_hint()}>
        if hint is :mistake(_) | :wrong_name { "Rub it out" } else { "Mark it for me" }
      </button>
    }
    <button class="ghost icon small" aria-label="Hide the hint" on.click={game.hide_notes()}>
      <Icon name={icons.x}/>
    </button>
  </div>
}
