import widgets/tooltips
import ./art/faces
import ./dock { Dock }
import ./game { game }
import ./grid { BallotGrid }
import ./paperwork { HeadToHeads, TallySheet }
import ./rules/level { Level }

view Page() {
  live playing = game(Level.kid, 1)

  <faces.Definitions/>
  <main>
    <h1>"How the Goat Got Elected"</h1>
    <div class="board">
      <aside aria-label="The numbers">
        <TallySheet game={@playing}/>
        <HeadToHeads game={@playing}/>
      </aside>
      <BallotGrid game={@playing}/>
    </div>
    <Dock game={@playing}/>
  </main>
  <tooltips.Tooltips/>
}
