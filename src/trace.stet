// Walks the second file from start to end, and traces each shifted byte and each changed offset
// back to whatever grew, shrank or moved.
import ./cause { Cause, Causes }
import ./document { Document, NodePair, Span }
import ./drift { Drift, Shift }
import ./empty_records { Edge, InnerRecords }
import ./fixed_records { FixedMoves }
import ./ledger { Bookmark, Ledger }
import ./order
import ./pairing { Fate, Pairing }
import ./slots { Run, RunKind, Slot }
import ./tally { Blame, Role, Stretch }

pub data Trace {
  causes: Causes,
  stretches: List<Stretch> = [],            // These cover the longer file.
  shift_causes: List<Size?>,                // by rank, for each record that's at another offset
  changed_offsets: Map<Size, Int> = Map(),  // how many there are for each cause
}

type Tracer {
  before: read Document,
  after: read Document,
  before_fates: [Fate],
  after_fates: [Fate],
  fixed: FixedMoves,
  inner: InnerRecords,
  trace: Trace,
  offsets: List<Offset> = [],

  // A Drift sees one run, in which a resized record is one step. The ledger sees every step.
  ledger: Ledger = Ledger.new(),
  move: Size? = none,    // the innermost move that the walk is in
  starts: List<Place?>,  // of each record that has been traced, by rank
}

// A link or a file size that changed. It's blamed at the end, when its target has been traced too.
// `shift_cause` is what shifted the field itself, and `origin` is what a relative link counts from.
data Offset { stretch: Size, node: Size, shift_cause: Size?, origin: Place? }

// Where the walk was: a mark in the ledger, and the move that it was in.
data Place { mark: Bookmark, move: Size? }

pub fn trace(before: Document, after: Document, pairing: Pairing) -> Trace {
  (olds, news, inner) = empty_records.separate(before, after, pairing)
  var tracer = Tracer {
    before,
    after,
    before_fates: pairing.before,
    after_fates: pairing.after,
    fixed: FixedMoves.new(pairing),
    inner,
    starts: List.filled(after.records.size, none),
    trace: Trace { causes: pairing.causes, shift_causes: List.filled(after.records.size, none) },
  }

  run = slots.of_records(before, after, pairing.after, olds, news)
  var drift = Drift.new(Shift {})
  tracer.trace_run(run, edit drift)
  (old_tail, new_tail) = (slots.last_gap(before, run.olds), slots.last_gap(after, run.news))
  tracer.trace_gap(old_tail, new_tail, none, edit drift)
  tracer.paint(max(before.bytes.size, after.bytes.size), drift.blame(), :shifted)
  tracer.blame_offsets(drift.blame())
  take tracer.trace
}

// The slots that kept their order are shifted by what came and went before them, and the others
// have moved.
fn Tracer.trace_run(edit self, run: Run, edit drift: Drift) {
  is_steady = order.find_steady(run.items, run.olds.size)
  var next: Size = 0
  for index, slot in run.news {
    if not is_steady[index] {
      @arrive(slot, run.kind, edit drift)
      continue
    }

    rank = run.items[index].rank else panic("a steady item has a rank")
    for gone in run.olds[next..rank] { @leave(gone, run.kind, edit drift) }
    next = rank + 1

    @trace_gap(run.olds[rank].gap, slot.gap, slot.node, edit drift)
    @trace_slot(run.olds[rank].node, slot.node, drift.shift(), run.kind, edit drift)
  }

  for gone in run.olds[next..] { @leave(gone, run.kind, edit drift) }
}

// A slot of the first file has been removed or moved away.
fn Tracer.leave(edit self, slot: Slot, kind: RunKind, edit drift: Drift) {
  (cause, gap_cause) = @unsteady_causes(:before, slot, kind)
  @add_step(edit drift, gap_cause, -slot.gap.size())
  @add_step(edit drift, cause, -@before.nodes[slot.node].size())
}

// A slot of the second file has been added or moved here.
fn Tracer.arrive(edit self, slot: Slot, kind: RunKind, edit drift: Drift) {
  (cause, gap_cause) = @unsteady_causes(:after, slot, kind)
  @add_step(edit drift, gap_cause, slot.gap.size())
  @paint(slot.gap.end, gap_cause, :direct)

  before = @after_fates[slot.node].partner else {
    node = @after.nodes[slot.node]
    @add_step(edit drift, cause, node.size())
    @paint(node.end, cause, :direct)
    return
  }

  // The slot's shift is its move's, whatever real changes come before it.
  outer_move = replace(edit @move, cause)
  @trace_slot(before, slot.node, Shift { nearest: cause }, kind, edit drift)
  @move = outer_move

  // The move comes last, so that it's the nearest cause for what the slot passed.
  @add_step(edit drift, cause, @before.nodes[before].size())
}

type Side = before | after

// Returns why only one file has this slot here, and the cause for the gap that goes with it.
fn Tracer.unsteady_causes(edit self, side: Side, slot: Slot, kind: RunKind) -> (Size, Size) {
  (fate, is_gap_unexplained) = match side {
    :before => (@before_fates[slot.node], @before.is_unexplained(slot.gap))
    :after => (@after_fates[slot.node], @after.is_unexplained(slot.gap))
  }

  cause = match (side, fate.partner) {
    (:before, some(after)) => @move_cause(slot.node, after, kind)
    (:after, some(before)) => @move_cause(before, slot.node, kind)
    (_, none) => fate.cause else panic("a node with no partner has a cause")
  }

  (cause, if is_gap_unexplained { @add_cause(:unexplained) } else { cause })
}

fn Tracer.move_cause(edit self, before: Size, after: Size, kind: RunKind) -> Size {
  match kind {
    :records => @fixed.move_cause(after) else @add_cause(:moved(before, after))
    :entries(list) => @add_cause(:reordered(list))
  }
}

// Traces the gaps before two steady records, or at the ends of the files if `next` is none.
fn Tracer.trace_gap(edit self, before: Span, after: Span, next: Size?, edit drift: Drift) {
  if before.size() == 0 and after.size() == 0 { return }

  growth = after.size() - before.size()
  if @before.is_unexplained(before) or @after.is_unexplained(after) {
    cause = @add_cause(:unexplained)
    @add_step(edit drift, cause, growth)
    @paint(after.end, cause, :direct)
    return
  }

  // A gap that only aligns the next record changes size because of what shifted it.
  alignment = if next is some(record) {
    @after.layout.shapes[@after.shape_of(record)].alignment
  } else {
    1
  }

  shift_cause = drift.blame()
  if growth != 0 and (shift_cause is none or max(before.size(), after.size()) >= alignment) {
    cause = @fixed.gap_cause(next, drift.shift())
      else @add_cause(:resized_gap(next, before.size(), after.size()))
    @add_step(edit drift, cause, growth)
    @paint(after.end, cause, :direct)
    return
  }

  if shift_cause is some(cause) { @add_step(edit drift, cause, growth) }
  old_bytes = @before.bytes[before.start..before.end]
  new_bytes = @after.bytes[after.start..after.end]
  if old_bytes.ends_with(new_bytes) or new_bytes.ends_with(old_bytes) {
    @paint(after.end, shift_cause, :shifted)
  } else {
    @paint(after.end, @add_cause(:stray_gaps), :direct)
  }
}

fn Tracer.trace_slot(
  edit self,
  before: Size,
  after: Size,
  shift: Shift,
  kind: RunKind,
  edit drift: Drift,
) {
  own_shift = if kind is :records { @start_record(before, after, shift) } else { shift }
  end_cause = @trace_fields(before, after, own_shift)
  @add_growth(before, after, end_cause, edit drift)
}

// Notes that the walk has come to a record. Returns what has shifted the record's own bytes.
fn Tracer.start_record(edit self, before: Size, after: Size, shift: Shift) -> Shift {
  record = @after.nodes[after]
  @starts[record.rank] = @here()
  distance = record.start - @before.nodes[before].start
  own_shift = @fixed.own_shift(after, shift, distance) else shift
  if distance != 0 {
    @trace.shift_causes[record.rank] = own_shift.blame() else panic("a shift has a cause")
  }

  own_shift
}

// `shift` is why the pair don't start at the same offset, if they don't. Returns the cause for
// their ends. `holder` is the start of their record, if a link counts from there.
fn Tracer.trace_field(edit self, before: Size, after: Size, shift: Shift, holder: Place?) -> Size? {
  node = @after.nodes[after]
  if @after_fates[after].cause is some(cause) {
    @paint(node.end, cause, :direct)
    return if @growth(before, after) == 0 { shift.blame() } else { cause }
  }

  match node.part {
    :fields(_, _) => return @trace_fields(before, after, shift)
    :entries(_, _) => {
      var drift = Drift.new(shift)
      run = slots.of_entries(@before, @after, @after_fates, NodePair { before, after })
      @trace_run(run, edit drift)
      return drift.blame()
    }
    :link(_) | :file_size if @before.bytes_of(before) != @after.bytes_of(after) => {
      origin: Place? = match @after.field_of(after).form.link_base() {
        some(:field) => @here()
        some(:record) => holder
        else => none
      }

      @offsets.push(Offset {
        stretch: @trace.stretches.size,
        node: after,
        shift_cause: shift.blame(),
        origin,
      })

      @trace.stretches.push(Stretch { end: node.end, blame: none })
    }
    :name(_) if @before.bytes_of(before) != @after.bytes_of(after) => @trace_name(after)
    else => @paint(node.end, shift.blame(), :shifted)
  }

  shift.blame()
}

// The name has the same text as before, at another offset.
fn Tracer.trace_name(edit self, after: Size) {
  end = @after.nodes[after].end
  if @after_fates[@after.name_at(after).table].cause is some(cause) and @is_real(cause) {
    @paint(end, cause, :offset)
    @trace.changed_offsets.increment(cause)
  } else {
    @paint(end, @add_cause(:name_copies), :direct)
  }
}

fn Tracer.trace_fields(edit self, before: Size, after: Size, shift: Shift) -> Size? {
  (olds, news) = (@before.children(before), @after.children(after))
  fields = @after.layout.fields_of(@after.shape_of(after))
  is_origin = fields.any(field => field.form.link_base() is some(:record))
  holder: Place? = if is_origin { @here() } else { none }
  var drift = Drift.new(shift)
  for i in 0..news.size() {
    (old_field, new_field) = (olds.start + i, news.start + i)

    // Padding changes size only because of a field before it.
    is_taking_up_slack = @is_plain_padding(new_field) and @growth(old_field, new_field) != 0
    start_shift = if is_taking_up_slack { Shift { nearest: drift.latest() } } else { drift.shift() }
    @carry_inner(old_field, new_field, :start, drift)
    end_cause = @trace_field(old_field, new_field, start_shift, holder)
    @add_growth(old_field, new_field, end_cause, edit drift)
    @carry_inner(old_field, new_field, :end, drift)
  }

  drift.blame()
}

// The walk is at one edge of a field, and so at any inner records that went along with it.
fn Tracer.carry_inner(edit self, before: Size, after: Size, edge: Edge, drift: Drift) {
  if @inner.is_empty() { return }
  for records in @inner.take_carried(NodePair { before, after }, edge) {
    _ = @start_record(records.before, records.after, drift.shift())
  }
}

fn Tracer.add_growth(edit self, before: Size, after: Size, end_cause: Size?, edit drift: Drift) {
  growth = @growth(before, after)
  if growth == 0 { return }
  cause = end_cause else panic("nothing changes size without a cause")
  drift.add(cause, growth, @is_real(cause))

  // Otherwise the pair's children were traced, and the ledger has had their steps.
  if @after_fates[after].cause is not none or @is_plain_padding(after) {
    @ledger.add(cause, growth, @is_real(cause))
  }
}

fn Tracer.here(edit self) -> Place { Place { mark: @ledger.mark(), move: @move } }

fn Tracer.add_step(edit self, edit drift: Drift, cause: Size, amount: Int) {
  drift.add(cause, amount, @is_real(cause))
  @ledger.add(cause, amount, @is_real(cause))
}

fn Tracer.is_real(self, cause: Size) -> Bool { @trace.causes.is_real(cause) }

fn Tracer.is_plain_padding(self, after: Size) -> Bool {
  @after.nodes[after].part is :padding and @after_fates[after].cause is none
}

fn Tracer.growth(self, before: Size, after: Size) -> Int {
  @after.nodes[after].size() - @before.nodes[before].size()
}

fn Tracer.blame_offsets(edit self, end_cause: Size?) {
  for offset in replace(edit @offsets, []) {
    blamed = if @after.nodes[offset.node].part is :link(target) {
      usual = @link_cause(offset, target)
      @fixed.link_cause(target, usual, @trace.causes) else usual
    } else {
      end_cause
    }

    cause = blamed else panic("an offset changes only if something has shifted")
    @trace.stretches[offset.stretch].blame = Blame { cause, role: :offset }
    @trace.changed_offsets.increment(cause)
  }
}

// A relative link changes if one end moves without the other, or what lies between them changes.
fn Tracer.link_cause(edit self, offset: Offset, target: Size) -> Size? {
  (some(origin), some(end)) = (offset.origin, @starts[@after.rank_of(target)])
    else return @target_cause(target) else offset.shift_cause
  if origin.move != end.move { return origin.move else end.move }
  @ledger.blame_between(origin.mark, end.mark)
}

fn Tracer.target_cause(edit self, target: Size) -> Size? {
  if @trace.shift_causes[@after.rank_of(target)] is some(cause) { return cause }
  moved = try @inner.move_of(target)
  @move_cause(moved.before, moved.after, :records)
}

fn Tracer.add_cause(edit self, cause: Cause) -> Size { @trace.causes.add(cause) }

// Gives a blame to the bytes from the last stretch up to `end`.
fn Tracer.paint(edit self, end: Size, cause: Size?, role: Role) {
  blame = cause.map(index => Blame { cause: index, role })
  is_last_offset = @offsets.last() is some(offset) and offset.stretch == @trace.stretches.size - 1
  if not is_last_offset and edit @trace.stretches.last() is some(last) and last.blame == blame {
    last.end = end
  } else {
    @trace.stretches.push(Stretch { end, blame })
  }
}
