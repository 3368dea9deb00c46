// Each puzzle is a village, with a number and a name. This also remembers where the player was.
import json { Json }
import storage
import ./rules/level { Level }

pub type VillageNumber = Int where 1 <= it <= 999_999

pub data Village { level: Level, number: VillageNumber }

const first_words: List<Text> = ["Little", "Nether", "Much", "Upper", "Long", "Great", "Old"]

const second_words: List<Text> = [
  "Muddling", "Bleating", "Nibbleton", "Buttering", "Cudworth", "Dithering", "Tethering",
  "Hoofbury", "Quibbling", "Munchley", "Gruffham", "Thistledown", "Capering",
]

// The lists' sizes share no factor, so 91 villages go by before a name comes round again.
pub fn Village.name(self) -> Text {
  index = @number - 1 + 30 * Int(@level)
  "{first_words[index % first_words.size]} {second_words[index % second_words.size]}"
}

pub fn Village.address(self) -> Href { "/?level={@level.name}&village={@number}" }

// The village that's this many further on, if there is one.
pub fn Village.after(self, count: Int) -> Village? {
  Village { level: @level, number: try VillageNumber.of(@number + count) }
}

// The latest village at each level, with the latest of all at the end.
pub data Bookmarks { villages: List<Village> = [] }

pub Bookmarks is Json

pub fn Bookmarks.latest(self) -> Village { @villages.last() else @latest_at(:easy) }

pub fn Bookmarks.latest_at(self, level: Level) -> Village {
  @villages.first_where(it => it.level == level) else Village { level, number: 1 }
}

// The village that a link's level and number name, or none if either can't be read. One that the
// link leaves out is taken from where the player was.
pub fn Bookmarks.read_link(self, level: Str?, number: Str?) -> Village? {
  // It never guesses, so a village that it opens has the level and the number that were given.
  claim if result is some(opened) and level is some(name) { name == opened.level.name }
  claim if result is some(opened) and number is some(digits) { digits.to_int() == opened.number }

  // Any village's own level and number open it, wherever the player has been.
  claim every named: Village {
    if level == named.level.name and number == "{named.number}" { result == named }
  }

  last = if level is some(name) { @latest_at(try Level.from_name(name)) } else { @latest() }
  digits = number else return last
  Village { level: last.level, number: try VillageNumber.of(try digits.to_int()) }
}

live saved = storage.slot("bookmarks", Bookmarks {}, shows_notice: false)

pub live bookmarks = @saved.value

pub fn remember(village: Village) {
  @saved.change(it => {
    it.villages.retain(other => other.level != village.level)
    it.villages.push(village)
  })
}
