// Each puzzle is a village, with a number and a name. This also remembers where the player was.
import json { Json }
import storage
import ./rules/level { Level }

pub type VillageNumber = Int where 1 <= it <= 999_999

pub data Village { level: Level, number: VillageNumber }

const first_words: List<Text> = ["Little", "Nether", "Much", "Upper", "Long", "Great", "Old"]

const second_words: List<Text> = [
  "Muddling", "Bleating", "Nibbleton", "Buttering", "Cudworth", "Dithering", "Tethering",
  "Hoofbury", "Quibbling", "Munchley", "Gruffham", "Thistledown", "Capering",
]

// The lists' sizes share no factor, so 91 villages go by before a name comes round again.
pub fn Village.name(self) -> Text {
  index = @number - 1 + 30 * Int(@level)
  "{first_words[index % first_words.size]} {second_words[index % second_words.size]}"
}

pub fn Village.address(self) -> Href { "/?level={@level.name}&village={@number}" }

// The village that's this many further on, if there is one.
pub fn Village.after(self, count: Int) -> Village? {
  Village { level: @level, number: try VillageNumber.of(@number + count) }
}

// The latest village at each level, with the latest of all at the end.
data Bookmarks { villages: List<Village> = [] }

Bookmarks is Json

live bookmarks = storage.slot("bookmarks", Bookmarks {}, shows_notice: false)

pub fn latest() -> Village { @bookmarks.value.villages.last() else latest_at(:easy) }

pub fn latest_at(level: Level) -> Village {
  @bookmarks.value.villages.first_where(it => it.level == level) else Village { level, number: 1 }
}

pub fn remember(village: Village) {
  @bookmarks.change(it => {
    it.villages.retain(other => other.level != village.level)
    it.villages.push(village)
  })
}
