// Says what a fixed record's move is blamed for, as README.md does under "Which cause gets a byte".
// That move is a real change, so it takes the place of harmless causes. Each function takes a
// record of the second file, and returns none if the usual rule applies to it.
import ./cause { Causes }
import ./drift { Shift }
import ./pairing { Pairing }

pub type FixedMoves { by_record: read Map<Size, Size> }

pub fn FixedMoves.new(pairing: Pairing) -> FixedMoves {
  FixedMoves { by_record: pairing.displaced }
}

// If the record passed others, that's the same move.
pub fn FixedMoves.move_cause(self, record: Size) -> Size? { try @by_record.get(record) }

// The move gets the record's own bytes, unless real changes have shifted it already.
pub fn FixedMoves.own_shift(self, record: Size, inherited: Shift, distance: Int) -> Shift? {
  cause = try @leading_cause(record, inherited)
  Shift { nearest: cause, nearest_real: cause, real_total: distance }
}

// A resized gap just before the record goes with the record's bytes. `next` is none for the last
// gap.
pub fn FixedMoves.gap_cause(self, next: Size?, inherited: Shift) -> Size? {
  @leading_cause(try next, inherited)
}

fn FixedMoves.leading_cause(self, record: Size, inherited: Shift) -> Size? {
  if inherited.real_total == 0 { @move_cause(record) } else { none }
}

// The move gets a changed link to the record, unless the usual cause is a real change too.
pub fn FixedMoves.link_cause(self, target: Size, usual: Size?, causes: Causes) -> Size? {
  if usual is some(cause) and causes.is_real(cause) { none } else { @move_cause(target) }
}
