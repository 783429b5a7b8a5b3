// A description of a file format. layout_parser.stet builds it from text, and checks it.
import ./number { Endian, Kind, Number }

pub data Layout {
  endian: Endian = :little,
  gaps: Gaps? = none,
  roots: List<Root> = [],
  shapes: List<Shape> = [],
  fields: List<Field> = [],
  numberings: List<Numbering> = [],
}

// Numbers from `first` to `last` are arbitrary labels. Others, such as a 0 for "nothing", stand for
// themselves.
pub data Numbering { name: Text, first: Number, last: Number } where first <= last

// No file, and no gap in one, can be longer than this.
pub const no_size_limit = Size.largest()

// A run of bytes between records is padding if it's all `fill`, or no longer than `max_stray`.
pub data Gaps { fill: u8, max_stray: Size }

// The offset counts backward if `is_from_end`.
pub data Root { shape: Size, offset: Size, is_from_end: Bool }

pub const max_alignment = 16_777_216

pub type Alignment = Size where 1 <= it <= max_alignment

// One `record` declaration. Its fields are next to each other in `Layout.fields`.
pub data Shape {
  name: Text,
  parameters: List<Text> = [],
  alignment: Alignment = 1,
  is_pooled: Bool = false,  // It's harmless whether equal records are shared or stored twice.
  first_field: Size = 0,
  field_count: Size = 0,
}

pub data Field { name: Text, shape: Size, line: Int, form: Form, condition: Condition? }

// The field is there only if the subject has one of these values, or none if `is_negated`.
pub data Condition { subject: Amount, values: List<Number>, is_negated: Bool }

pub type Form =
  | number(Kind)
  | constant(Kind, Number)
  | file_size(Kind)
  | array(item: Kind?, count: Amount)  // numbers, or else bytes, which are compared as one value
  | text(limit: Size?)                 // up to and including a zero byte
  | padding(Padding)
  | link(Link)
  | name(Kind, table: TablePath)
  | id(Kind, numbering: Size)
  | reference(Kind, numbering: Size)
  | nested(Instance)
  | list(Listing)

// `after_text` is what the text before it leaves of a field of that size.
pub type Padding = fixed(Size) | align(Alignment) | after_text(Size)

// A field or a parameter is given by its position in the record that uses it.
// `later` is a field that the parser hasn't come to yet, and a finished layout has none.
pub type Amount = literal(Number) | field(Size) | parameter(Size) | later(name: Text)

pub data Instance { shape: Size, arguments: List<Amount> }

pub data Link {
  kind: Kind,
  target: Instance,
  base: Base = :start,
  null: Number? = none,
  is_fixed: Bool = false,  // Its target's offset is meaningful.
}

// A list that has a key is unordered. One that has a numbering numbers its entries by position.
pub data Listing {
  entry: Instance,
  count: Amount,
  is_sized_in_bytes: Bool = false,  // The count is of bytes, and not of entries.
  key: List<KeyPath> = [],
  shown_by: List<KeyPath> = [],  // Paths show these beside an ordered entry's position.
  numbering: Size? = none,
}

// The way from an entry to one part of its key. Each step is a field's position in its record.
pub data KeyPath { names: List<Text>, steps: List<Size> = [] }

// The way to a name's table. `root` is an index in `Layout.roots`.
pub data TablePath { root_name: Text, root: Size = 0, steps: List<TableStep> = [] }

// `field` is a position in a record, and `entry` is one in that field, if it's a list.
pub data TableStep { name: Text, field: Size = 0, entry: Amount? = none }

// What a link counts from: the start of the file, the link itself, or the record that holds it.
pub type Base = start | field | record

pub fn Layout.fields_of(self, shape: Size) -> [Field] {
  first = @shapes[shape].first_field
  @fields[first..first + @shapes[shape].field_count]
}

// Returns a field's position in its record.
pub fn Layout.find_field(self, shape: Size, name: Str) -> Size? {
  @fields_of(shape).find_where(field => field.name == name and field.form is not :padding(_))
}

// Returns a name such as "symbol.flags".
pub fn Layout.field_name(self, field: Size) -> Text {
  "{@shapes[@fields[field].shape].name}.{@fields[field].name}"
}

// Returns the numbering that a field defines numbers of, and the shape that they stand for.
pub fn Field.defines(self) -> (Size, Size)? {
  match @form {
    :id(_, numbering) => (numbering, @shape)
    :list(listing) => (try listing.numbering, listing.entry.shape)
    else => none
  }
}

// Returns the shape that's stored inside a field, as opposed to one that it links to.
pub fn Form.inner_shape(self) -> Size? {
  match self {
    :nested(instance) => instance.shape
    :list(listing) => listing.entry.shape
    else => none
  }
}

pub fn Condition.holds_for(self, value: Number) -> Bool { @values.has(value) != @is_negated }

pub fn Form.link_base(self) -> Base? {
  if self is :link(link) { link.base } else { none }
}

// Returns whether a run of bytes that's in no record is harmless.
pub fn Layout.is_padding(self, gap: [u8]) -> Bool {
  // Unless the layout says otherwise, no byte is dismissed.
  claim if @gaps is none { result == gap.is_empty() }
  claim if @gaps is some(gaps) and gap.size > gaps.max_stray {
    result == every byte in gap { byte == gaps.fill }
  }

  gaps = @gaps else return gap.is_empty()
  gap.size <= gaps.max_stray or gap.all(byte => byte == gaps.fill)
}

// Returns the offset that a link counts from, given where it and its record start.
pub fn Base.origin(self, link_start: Size, record_start: Size) -> Size {
  match self {
    :start => 0
    :field => link_start
    :record => record_start
  }
}

// Returns the offset that a stored link leads to, or none if it's null.
pub fn Link.decode(self, origin: Size, stored: Number) -> i128? {
  if @null == stored { none } else { origin + stored }
}

// Returns what to store so that the link leads to `offset`, if it can.
pub fn Link.encode(self, origin: Size, offset: Size) -> Number? {
  claim if result is some(stored) { @kind.holds(stored) and @decode(origin, stored) == offset }
  claim if result is none {
    every stored: Number { not @kind.holds(stored) or @decode(origin, stored) != offset }
  }

  stored: Number = offset - origin
  if @kind.holds(stored) and @null != stored { stored } else { none }
}

pub fn Numbering.has(self, value: i128) -> Bool { @first <= value <= @last }
