import router
import widgets/dialog
import widgets/tabs
import widgets/toasts
import widgets/tooltips
import ./art/faces
import ./board { Board }
import ./game { game }
import ./keys
import ./masthead { Masthead, Signpost }
import ./villages

// No button, key or task clears a grid until the player has said yes.
claim before game.game.clear(_) { dialog.confirm returned true }

view Home() at "/" {
  // This doesn't follow the bookmarks, or another tab would move this one.
  var visited = villages.bookmarks

  // These aren't parameters, since one of those is none whether it's unreadable or left out.
  live linked = @visited.read_link(router.query("level"), router.query("village"))
  live chosen = @linked else @visited.latest()

  task keep_place {
    restart on @chosen

    is_mangled = @linked is none
    villages.remember(@chosen)
    router.replace(@chosen.address())

    // The notice stays until it's dismissed, or until another village stops this task.
    if is_mangled {
      _ = await toasts.show_with_button(
        "That link doesn't name a village, so this is {@chosen.level.title} No. {@chosen.number}.",
        "OK",
        kind: :warning,
        duration: 0s,
      )
    }
  }

  <main on.keydown={keys.hear(event)}>
    <title>"How the Goat Got Elected in {@chosen.name()}"</title>
    <faces.Definitions/>
    <Masthead village={@chosen}/>
    <Signpost village={@chosen}/>
    <tabs.Panel id="levels"><Board key={@chosen} village={@chosen}/></tabs.Panel>
    <dialog.ConfirmDialog/>
    <toasts.ToastList/>
    <tooltips.Tooltips/>
  </main>
}

view Lost() at else {
  <main class="flow narrow">
    <h1>"The goat has eaten this page"</h1>
    <p><a href="/">"Go back to the village"</a></p>
  </main>
}
