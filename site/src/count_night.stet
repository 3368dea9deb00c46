// The count of the player's ballots, which plays by itself and can also be stepped through.
import icons { Icon }
import router
import widgets/dialog
import ./commentary
import ./game { game }
import ./prose { Prose }
import ./rules/marks { Entry }
import ./rules/replay
import ./stage { Stage }
import ./villages { Village }

pub view CountNight(game: game, village: Village, entry: Entry) {
  var position = 0
  var is_playing = true

  live scenes = replay.scenes(game.puzzle, entry.ballots, entry.named)
  live scene = @scenes[@position]
  live is_over = @position == @scenes.size - 1

  task play {
    run while @is_playing

    while not @is_over {
      await sleep(if @scene == :sealed { 1.5s } else { 3.2s })
      @position += 1
    }

    @is_playing = false
  }

  fn step(by: Int) {
    @is_playing = false
    @position += by
  }

  fn play_or_pause() {
    if @is_over { @position = 0 }
    @is_playing = not @is_playing
  }

  <dialog.Dialog class="count-night" aria-labelledby="count-title" on.close={game.end_count()}>
    <div class="heading">
      <h2 id="count-title">"The count at {village.name()}"</h2>
      <button class="ghost icon" aria-label="Close" on.click={game.end_count()}>
        <Icon name={icons.x}/>
      </button>
    </div>
    <Stage ballots={entry.ballots} scene={@scene}/>
    <div class="commentary" role="status">
      <p class="announcement"><Prose text={commentary.announcement(@scene, entry.ballots)}/></p>
      if @scene == :in_office {
        <p class="epilogue">{commentary.epilogue(village.number)}</p>
      } else if @is_over {
        <p class="objection">{commentary.objection(game.puzzle.evidence, entry)}</p>
      }
    </div>
    <div class="controls">
      <button class="icon" aria-label="Step back" disabled={@position == 0} on.click={step(-1)}>
        <Icon name={icons.chevron_left}/>
      </button>
      <button class="play" autofocus on.click={play_or_pause()}>
        if @is_playing { "Pause" } else if @is_over { "Replay" } else { "Play" }
      </button>
      <button class="icon" aria-label="Step on" disabled={@is_over} on.click={step(1)}>
        <Icon name={icons.chevron_right}/>
      </button>
      if @is_over and @scene != :in_office {
        <button class="primary end" on.click={game.end_count()}>"Back to the grid"</button>
      } else if @is_over and village.after(1) is some(next) {
        <button class="primary end" on.click={router.push(next.address())}>
          "Another village"
        </button>
      }
    </div>
  </dialog.Dialog>
}
