// The twelve voters, who live on three lanes of four houses.
import ./ballot { Ballot }

pub const voter_count = 12
pub const houses_per_lane = 4

// Voters are numbered from house to house, so each lane is a run of numbers.
pub type Voter = Int where 0 <= it < voter_count

// One ballot for each voter.
pub type Ballots = List<Ballot> where it.size == voter_count

const voter_names: List<Text> = [
  "Ada", "Bert", "Cora", "Dev", "Edie", "Finn", "Gwen", "Hugo", "Iris", "Joe", "Kit", "Lena",
]

pub fn name_of(voter: Voter) -> Str { voter_names[voter] }

pub table Lane | title: Str {
  mill         | "Mill Lane"
  pond         | "Pond Row"
  orchard      | "Orchard End"
}

pub fn lane_of(voter: Voter) -> Lane { Lane.all[voter / houses_per_lane] }

// The voters that a total is taken over.
pub type Group = village | lane(Lane)

pub fn Group.start(self) -> Size {
  match self {
    :village => 0
    :lane(lane) => Int(lane) * houses_per_lane
  }
}

pub fn Group.end(self) -> Size {
  match self {
    :village => voter_count
    :lane(_) => @start() + houses_per_lane
  }
}

pub fn Group.voters(self) -> List<Voter> {
  List.filled_by(@end() - @start(), house => Voter(@start() + house))
}
