// The top of the page: the story, and the way to other puzzles.
import browser
import icons { Icon }
import router
import widgets/tabs
import widgets/toasts
import ./art/scenery { Scenery }
import ./help { HowToPlay }
import ./rules/level { Level }
import ./villages { Village }

pub view Masthead(village: Village) {
  <header>
    <div class="banner">
      <div class="story">
        <h1>"How the " <em>"Goat"</em> " Got Elected"</h1>
        <p>
          "The twelve voters of " <b>{village.name()}</b>
          " each ranked four candidates. Round by round, whoever had the fewest votes dropped out,"
          " and their ballots moved to the next choice. Somehow, the goat won. "
          <b>"Work out every ballot."</b>
        </p>
      </div>
      <div class="picture"><Scenery/></div>
    </div>
  </header>
}

pub view Signpost(village: Village) {
  var shows_help = false

  <nav aria-label="Puzzles">
    <tabs.Tabs
      id="levels"
      aria-label="Difficulty"
      items={Level.all}
      selected={village.level}
      on.select={router.push(villages.bookmarks.latest_at(value).address())}
    >
      view label(level) { {level.title} }
    </tabs.Tabs>
    <p class="tip">
      "The gossip is all true. Pick a face to place it. "
      <button class="link" on.click={@shows_help = true}>"How to play"</button>
    </p>
    <div class="village">
      <Neighbor village={village.after(-1)} label="Previous village">
        <Icon name={icons.chevron_left}/>
      </Neighbor>
      <span>"No. {village.number} · " <b>{village.name()}</b></span>
      <Neighbor village={village.after(1)} label="Next village">
        <Icon name={icons.chevron_right}/>
      </Neighbor>
      <button
        class="ghost icon"
        aria-label="Copy a link to this village"
        data-tip="Copy a link to this village"
        on.click={copy_link()}
      >
        <Icon name={icons.link}/>
      </button>
    </div>
  </nav>
  if @shows_help { <HowToPlay on.close={@shows_help = false}/> }
}

action copy_link() {
  skip if running

  if await Clipboard.write(window.location.href) {
    toasts.show("The link is copied. It doesn't include your marks.")
  } else {
    toasts.show("This browser wouldn't copy it, but it's in the address bar.", kind: :warning)
  }
}

view Neighbor(village: Village?, label: Str, children: view()) {
  <button
    class="ghost icon"
    aria-label={label}
    data-tip={label}
    disabled={village is none}
    on.click={if village is some(other) { router.push(other.address()) }}
  >
    children()
  </button>
}
