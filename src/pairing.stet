// Pairs the nodes of two files by following links from the roots, and finds what differs in each
// pair apart from its position, unless that's fixed.
import ./cause { Causes }
import ./document { Document }
import ./keys { Scale }
import ./link_queue { LinkQueue }
import ./matcher { Matcher }
import ./names { Glossary }
import ./pooled_records
import ./referee { Referee }
import ./votes { Votes }

// Every record has a partner or a cause. A field can have both, as one whose value changed does.
pub data Fate { partner: Size? = none, cause: Size? = none }

// Each file has a fate for each of its nodes.
pub data Pairing {
  causes: Causes,
  before: List<Fate>,
  after: List<Fate>,

  // The cause for each of the second file's fixed records that's at another offset. It isn't the
  // record's fate, since what's inside is still compared.
  displaced: Map<Size, Size> = Map(),
}

pub fn pair(before: Document, after: Document) -> Pairing {
  glossary = Glossary.new(before.names, after.names)
  scale = Scale.new(before, after, glossary)
  var matcher = pair_trustingly(Matcher.new(before, after, glossary, scale))
    else pair_warily(Matcher.new(before, after, glossary, scale))
  pooled_records.pair(edit matcher)
  matcher.finish()
}

// Believes each link in turn. Returns none if links disagree, since the one that was followed first
// may be the one that changed.
fn pair_trustingly(take matcher: Matcher) -> Matcher? {
  while matcher.next_shared_link() is some(link) {
    if matcher.contradicts(link.targets) { return none }
    matcher.follow(link)
  }

  matcher
}

// Weighs each link against all the others that have been found, and against the records' values and
// places.
fn pair_warily(take matcher: Matcher) -> Matcher {
  var queue = LinkQueue.new()
  var votes = Votes.new(matcher.before, matcher.after)
  var referee = Referee.new(matcher.before, matcher.after)
  loop {
    while matcher.next_shared_link() is some(link) {
      votes.add(link.targets)
      queue.push(link)
    }

    next = queue.pop_least_doubted(link => referee.doubts(matcher, votes, link.targets))
      else return matcher
    matcher.follow(next)
  }
}
