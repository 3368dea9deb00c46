// The note that's up over the tools. Its styles are the dock's.
import icons { Icon }
import ./game { game }
import ./hint_words
import ./prose { Prose }
import ./rules/clue { Habit }
import ./rules/hint { Hint }
import ./rules/options { count_possible, count_sure }
import ./rules/village { Voter }
import ./words

pub view ShownNote(game: game) {
  match game.note {
    :hidden => {}
    :hint(hint, is_explained) => <HintNote game={game} hint={hint} is_explained={is_explained}/>
    :spotlight(:number(habit)) => <NumberNote game={game} habit={habit}/>
    :spotlight(:voter(voter)) => <VoterNote game={game} voter={voter}/>
  }
}

view HintNote(game: game, hint: Hint, is_explained: Bool) {
  live said = if is_explained {
    hint_words.explanation(hint, game.sheet)
  } else {
    hint_words.nudge(hint)
  }

  <Frame class="hint" game={game} close_label="Hide the hint">
    // The words may have to be scrolled, so the keyboard can reach them.
    <p tabindex={if is_explained { 0 }}>
      <Prose text={@said}/>
    </p>
    if not is_explained {
      <button class="small" on.click={game.ask_for_hint()}>"Tell me more"</button>
    } else {
      <button class="small" on.click={game.follow_hint()}>
        if hint is :mistake(_) | :wrong_name { "Rub it out" } else { "Mark it for me" }
      </button>
    }
  </Frame>
}

view NumberNote(game: game, habit: Habit) {
  live sure = count_sure(game.open_ballots, habit, game.orders)
  live unsure = count_possible(game.open_ballots, habit, game.orders) - @sure

  <Frame game={game} close_label="Stop pointing them out">
    <p>
      <Prose text="Who {words.deed(habit, game.orders)}? "/>
      "By your marks, {@sure} did and {@unsure} more may have."
    </p>
  </Frame>
}

view VoterNote(game: game, voter: Voter) {
  <Frame game={game} close_label="Stop following this ballot">
    <p><Prose text={words.whereabouts(voter, game.open_ballots[voter], game.orders)}/></p>
  </Frame>
}

view Frame(game: game, close_label: Str, children: view(), ...div) {
  <div class="note" ...>
    children()
    <button class="ghost icon small" aria-label={close_label} on.click={game.hide_note()}>
      <Icon name={icons.x}/>
    </button>
  </div>
}
