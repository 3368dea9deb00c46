// The marks that a hint gives for a voter's row, and how they're grouped to be put into words.
import ./ballot { Ballot, Candidate, Rank }
import ./marking { Tool }
import ./marks { Mark }
import ./village { Ballots, Group, Voter, voter_count }

pub data Advice { voter: Voter, mark: Mark }

pub spec fn is_sound(advice: [Advice], answer: Ballots) -> Bool {
  every one in advice { one.mark.fits(answer[one.voter]) }
}

pub spec fn is_news(mark: Mark, choices: [Ballot]) -> Bool {
  any paper in choices { not mark.fits(paper) }
}

// Places come before crosses, since one place saves several crosses.
const all_marks: List<Mark> = Tool.all.flat_map(
  tool => Rank.all.flat_map(rank => Candidate.all.map(candidate => Mark { tool, rank, candidate }))
)

// The marks that are true of every ballot that's left, without any that the others imply.
pub fn advise(voter: Voter, marked: [Ballot], left: [Ballot]) -> List<Advice> {
  claim every one in result {
    one.voter == voter and left.all(paper => one.mark.fits(paper)) and is_news(one.mark, marked)
  }

  var advice = List<Advice>(), choices = marked.list()
  for mark in all_marks {
    invariant every paper in choices { marked.has(paper) }

    if left.all(paper => mark.fits(paper)) and not choices.all(paper => mark.fits(paper)) {
      advice.push(Advice { voter, mark })
      choices.retain(paper => mark.fits(paper))
    }
  }

  advice
}

// The voters whom the advice is for, in the grid's order.
pub fn advised_voters(advice: [Advice]) -> List<Voter> {
  Group.village.voters().filter(voter => advice.any(one => one.voter == voter))
}

// Voters who are all told to make just these marks.
pub data SharedAdvice { voters: List<Voter>, marks: List<Mark> }

fn marks_for(advice: [Advice], voter: Voter) -> List<Mark> {
  claim every mark: Mark { result.has(mark) == advice.has(Advice { voter, mark }) }

  all_marks.filter(mark => advice.has(Advice { voter, mark }))
}

// The advice as it's put into words, in the grid's order.
pub fn by_voter(advice: [Advice]) -> List<SharedAdvice> {
  // No mark is left out, and none is given to a voter that it isn't for.
  claim every one in advice {
    any shared in result { shared.voters.has(one.voter) and shared.marks.has(one.mark) }
  }

  claim every shared in result {
    every voter in shared.voters {
      every mark in shared.marks { advice.has(Advice { voter, mark }) }
    }
  }

  voters = Group.village.voters()
  var all = List<SharedAdvice>()
  for voter in 0..voter_count {
    invariant every shared in all {
      every other: Voter {
        shared.voters.has(other) == (marks_for(advice, other) == shared.marks)
      }
    }

    invariant every done in 0..voter {
      marks_for(advice, done).is_empty()
        or any shared in all { shared.marks == marks_for(advice, done) }
    }

    marks = marks_for(advice, voter)
    if marks.is_empty() or all.any(shared => shared.marks == marks) { continue }
    all.push(SharedAdvice {
      voters: voters.filter(other => marks_for(advice, other) == marks),
      marks,
    })
  }

  all
}
