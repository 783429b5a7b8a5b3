// Finds what speaks against pairing two records, in the other links and in the lineup.
import ./document { Document, NodePair }
import ./lineup { Lineup }
import ./link_queue { Doubts }
import ./matcher { Matcher }
import ./votes { Votes }

// The records are lined up once, when there's first a choice to make, around all that have been
// paired by then.
pub type Referee { before: read Document, after: read Document, lineup: Lineup? = none }

pub fn Referee.new(before: Document, after: Document) -> Referee { Referee { before, after } }

// The votes have to count a link to these records.
pub fn Referee.doubts(edit self, matcher: Matcher, votes: Votes, records: NodePair) -> Doubts {
  // Once either record is paired, the link can decide nothing, so there's no need for it to wait.
  if not matcher.is_open(records) { return Doubts {} }

  if @lineup is none {
    (olds, news) = matcher.unpaired_records()
    @lineup = lineup.of(@before, @after, matcher.paired_records(), olds, news)
  }

  objection = @lineup?.objection(records)
  support = votes.support(records)
  Doubts {
    is_against_values: objection is some(:other_values),
    is_disputed: support.is_disputed(),
    is_outvoted: support.is_outvoted(),
    is_against_place: objection is some(:other_place),
  }
}
