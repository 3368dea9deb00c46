import ./art/faces
import ./game { game }
import ./grid { BallotGrid }
import ./rules/level { Level }

view Page() {
  live playing = game(Level.kid, 1)

  <faces.Definitions/>
  <main>
    <h1>"How the Goat Got Elected"</h1>
    <BallotGrid game={@playing}/>
  </main>
}
