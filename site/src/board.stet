// One puzzle, from its clues to its tools.
import ./dock { Dock }
import ./game { game }
import ./grid { BallotGrid }
import ./paperwork { HeadToHeads, TallySheet }
import ./villages { Village }

pub view Board(game: game) {
  <div class="board">
    <aside aria-label="The numbers">
      <TallySheet game={game}/>
      <HeadToHeads game={game}/>
    </aside>
    <BallotGrid game={game}/>
  </div>
  <Dock game={game}/>
}
