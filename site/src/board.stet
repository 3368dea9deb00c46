// One puzzle, from its clues to its count.
import ./count_night { CountNight }
import ./dock { Dock }
import ./game { game }
import ./grid { BallotGrid }
import ./keys
import ./paperwork { Paperwork }
import ./villages { Village }

// Its tag needs the village as a key, since a game belongs to one village.
pub view Board(village: Village) {
  live playing = game(village)
  live shortcuts = keys.tool_shortcuts(@playing)

  <div class="table" tabindex="-1">
    <div class="board">
      <aside aria-label="The numbers"><Paperwork game={@playing} sheet_copy={:page}/></aside>
      <BallotGrid game={@playing}/>
    </div>
    <Dock game={@playing}/>
  </div>
  if @playing.counting is some(entry) {
    <CountNight game={@playing} village={village} entry={entry}/>
  }
}
