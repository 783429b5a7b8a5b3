// Notices when the links to one record lead to different records in the other file. Records are
// given by their ranks.

pub type Rivals { before: List<Suitors>, after: List<Suitors> }

type Suitors = nobody | one(Size) | several

pub fn Rivals.new(before_count: Size, after_count: Size) -> Rivals {
  Rivals {
    before: List.filled(before_count, Suitors.nobody),
    after: List.filled(after_count, Suitors.nobody),
  }
}

// Notes a link that leads to these two records.
pub fn Rivals.add(edit self, before: Size, after: Size) {
  @before[before] = @before[before].and_also(after)
  @after[after] = @after[after].and_also(before)
}

fn Suitors.and_also(self, rank: Size) -> Suitors {
  if self is :nobody or self == :one(rank) { :one(rank) } else { :several }
}

// Returns how many of a link's two records another link would pair differently.
pub fn Rivals.count(self, before: Size, after: Size) -> Int {
  Int(@before[before] is :several) + Int(@after[after] is :several)
}
