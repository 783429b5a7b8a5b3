// Counts the links that would pair each two records, which are given by their ranks.

pub type Votes { before: List<Size>, after: List<Size>, by_pair: Map<(Size, Size), Size> = Map() }

// How many links lead to both records, and how many would pair each with some other record.
pub data Support { links: Size, against_before: Size, against_after: Size }

pub fn Votes.new(before_count: Size, after_count: Size) -> Votes {
  Votes { before: List.filled(before_count, Size(0)), after: List.filled(after_count, Size(0)) }
}

pub fn Votes.add(edit self, before: Size, after: Size) {
  @before[before] += 1
  @after[after] += 1
  @by_pair.get_or_insert((before, after), 0) += 1
}

pub fn Votes.support(self, before: Size, after: Size) -> Support {
  links = @by_pair.get((before, after)) else panic("the link has been counted")
  Support { links, against_before: @before[before] - links, against_after: @after[after] - links }
}

pub fn Support.is_unanimous(self) -> Bool { @against_before == 0 and @against_after == 0 }

pub fn Support.is_outvoted(self) -> Bool { max(@against_before, @against_after) > @links }

// Pairing these two would rule out two other pairs.
pub fn Support.is_disputed(self) -> Bool { @against_before > 0 and @against_after > 0 }
