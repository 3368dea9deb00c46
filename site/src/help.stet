import icons { Icon }
import widgets/dialog
import widgets/shortcuts { KeyCaps }
import ./keys

pub view HowToPlay(on.close) {
  <dialog.Dialog class="help" aria-labelledby="help-title" on.close={on.close()}>
    <div class="heading">
      <h2 id="help-title">"How to play"</h2>
      <button class="ghost icon" aria-label="Close" on.click={on.close()}>
        <Icon name={icons.x}/>
      </button>
    </div>
    <h3>"The election"</h3>
    <p>
      "Each villager ranked all four candidates. In each round, a ballot counts for its highest choice"
      " who's still in, and whoever has the fewest votes drops out. There was never a tie for that."
    </p>
    <h3>"The clues"</h3>
    <ul>
      <li>
        <b>"The gossip"</b>
        " is all true. It's ticked once your marks fit it, and turns red if they break it."
      </li>
      <li>
        <b>"The tally sheet"</b>
        " has each round's votes. They add up to twelve, and a pile only grows, by the ballots of whoever"
        " has just dropped out. You needn't fill the holes, but it can help."
      </li>
      <li>
        <b>"Head to head"</b>
        " totals count all twelve ballots, down to choices that the count never reached."
      </li>
    </ul>
    <p>
      "Under each number is how many of its voters your marks have found. Press that to see who they are."
      " There's exactly one answer, and you never have to guess."
    </p>
    <h3>"The grid"</h3>
    <p>
      "Click a face to place it, and click it again to take it back. To rule a face out, right-click it"
      " or switch to Cross out. When all twelve ballots are filled in, count them."
    </p>
    <p>
      "Press a voter's portrait or name to follow their ballot. A note says whose pile it could be in each"
      " round, by your marks, and the tally sheet says “yes” where it surely counts and “maybe” where it"
      " may. Press them again to stop."
    </p>
    <h3>"Ravenous"</h3>
    <p>
      "Here the goat has eaten the losers' names too, so the sheet's rows only say who went out first,"
      " who went second and who was the runner-up. Mark a face in each row, just as you would in a ballot."
      " Two names settle the third, and the count needs all three."
    </p>
    <p>
      "Until you've settled them, a clue is only ticked or turned red, and a voter only found, if that"
      " would be so in every order that your marks leave open."
    </p>
    <h3>"The keyboard"</h3>
    <p>
      "In the grid or among the names, the arrows move, and "
      <KeyCaps keys="b"/> " "
      <KeyCaps keys="s"/> " "
      <KeyCaps keys="v"/> " "
      <KeyCaps keys="g"/>
      " place a candidate. With Shift they cross one out, and Backspace takes one back."
    </p>
    <shortcuts.Sheet commands={keys.tool_keys}/>
  </dialog.Dialog>
}
