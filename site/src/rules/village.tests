expect Group.lane(:pond).voters().map(voter => Text(name_of(voter)))
  == ["Edie", "Finn", "Gwen", "Hugo"]

expect Group.village.voters().size == 12
expect lane_of(3) == :mill and lane_of(4) == :pond and lane_of(11) == :orchard
