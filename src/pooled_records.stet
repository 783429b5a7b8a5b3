// Pairs the pooled records. They have no links of their own, so they can wait until every link to
// them is known.
import ./document { Document }
import ./lineup
import ./link_queue { LinkQueue }
import ./matcher { LinkPair, Matcher }
import ./referee { Referee }
import ./votes { Votes }

// Equal records are paired first, and then those whose values changed.
pub fn pair(edit matcher: Matcher) {
  links = matcher.take_pooled_links()
  if links.is_empty() { return }

  (equal, unequal) = split_by_equality(matcher.before, matcher.after, links)
  var votes = Votes.new(matcher.before, matcher.after), contested = List<LinkPair>()
  for link in equal { votes.add(link.targets) }
  for link in equal {
    if votes.support(link.targets).is_unanimous() {
      matcher.follow(link)
    } else {
      contested.push(link)
    }
  }

  for link in unequal { votes.add(link.targets) }
  if not contested.is_empty() { pair_copies(edit matcher, contested, votes) }
  pair_changed(edit matcher, unequal, votes)
}

// Returns the links whose two targets have the same bytes, and the others.
fn split_by_equality(
  before: Document,
  after: Document,
  take links: List<LinkPair>,
) -> (List<LinkPair>, List<LinkPair>) {
  var classes = Map<[u8], Size>(), unequal = List<LinkPair>()
  olds = classify(before, edit classes)
  news = classify(after, edit classes)
  links.retain(link => {
    is_equal = olds[before.rank_of(link.targets.before)] == news[after.rank_of(link.targets.after)]
    if not is_equal { unequal.push(link) }
    is_equal
  })

  (links, unequal)
}

// Returns a number for each pooled record, by rank, which is the same if their bytes are. Comparing
// the bytes at each link would be quadratic for a large record that many links share.
fn classify(document: Document, edit classes: Map<[u8], Size>) -> List<Size?> {
  from document

  var by_rank = List<Size?>.filled(document.records.size, none)
  for rank, record in document.records {
    if not document.is_pooled(record) { continue }
    by_rank[rank] = classes.get_or_insert(document.bytes_of(record), classes.size)
  }

  by_rank
}

// A link may use any copy, so where links disagree, places say which is which if they can.
fn pair_copies(edit matcher: Matcher, links: [LinkPair], votes: Votes) {
  (olds, news) = (links.map(link => link.targets.before), links.map(link => link.targets.after))
  by_place = lineup.of(matcher.before, matcher.after, matcher.paired_records(), olds, news)
  for records in by_place.equal_pairs() { matcher.pair_records(records) }

  best_first = links.sorted_by(link => {
    support = votes.support(link.targets)
    (support.is_disputed(), -support.links)
  })

  for link in best_first {
    if matcher.contradicts(link.targets) {
      matcher.blame(link.fields, :copies(matcher.after.shape_of(link.targets.after)))
    } else {
      matcher.follow(link)
    }
  }
}

// If these links disagree, they're weighed as those to shared records are, though keys give no
// priority here.
fn pair_changed(edit matcher: Matcher, links: [LinkPair], votes: Votes) {
  has_dispute = links.any(link => {
    matcher.is_open(link.targets) and not votes.support(link.targets).is_unanimous()
  })

  if not has_dispute {
    for link in links { matcher.follow(link) }
    return
  }

  // This needs a referee of its own, whose lineup has the equal records that were just paired.
  var referee = Referee.new(matcher.before, matcher.after), queue = LinkQueue.new()
  for link in links { queue.push(LinkPair { ..link, is_keyed: false }) }
  while queue.pop_least_doubted(link => referee.doubts(matcher, votes, link.targets))
      is some(next) {
    matcher.follow(next)
  }
}
