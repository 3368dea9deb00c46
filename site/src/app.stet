import router
import widgets/dialog
import widgets/tabs
import widgets/toasts
import widgets/tooltips
import ./art/faces
import ./board { Board }
import ./game { game }
import ./keys
import ./masthead { Masthead, Signpost }
import ./rules/level { Level }
import ./villages { Village, VillageNumber }

// No button, key or task clears a grid until the player has said yes.
claim before game.game.clear(_) { dialog.confirm returned true }

// Whatever the address leaves out is taken from where the player last was.
view Home(level: Level?, village: VillageNumber?) at "/" {
  var last_visited = villages.latest()
  live chosen = Village {
    level: level else @last_visited.level,
    number: village else @last_visited.number,
  }

  task keep_place {
    restart on @chosen

    villages.remember(@chosen)
    router.replace(@chosen.address())
  }

  <main on.keydown={keys.hear(event)}>
    <title>"How the Goat Got Elected in {@chosen.name()}"</title>
    <faces.Definitions/>
    <Masthead village={@chosen}/>
    <Signpost village={@chosen}/>
    <tabs.Panel id="levels"><Board key={@chosen} village={@chosen}/></tabs.Panel>
    <dialog.ConfirmDialog/>
    <toasts.ToastList/>
    <tooltips.Tooltips/>
  </main>
}

view Lost() at else {
  <main class="flow narrow">
    <h1>"The goat has eaten this page"</h1>
    <p><a href="/">"Go back to the village"</a></p>
  </main>
}
