# A 64-bit little-endian ELF object, as a compiler or an assembler writes it.
#
# Sections and symbols refer to each other by position, and a linker lays them out in that order. So
# they're shown by name, but their order is meaningful.
gaps fill 0
root header at 0

record header {
  magic: u32 = 0x464c457f
  class: u8 = 2                   # 64 bits
  encoding: u8 = 1                # little-endian
  header_version: u8
  abi: u8
  abi_version: u8
  pad 7
  type: u16 = 1                   # not a linked program or library, whose offsets matter
  machine: u16
  version: u32
  entry: u64
  segments: u64 = 0
  sections: u64 -> sections(section_count, section_names) null 0
  flags: u32
  header_size: u16 = 64
  segment_entry_size: u16
  segment_count: u16 = 0
  section_entry_size: u16 = 64
  section_count: u16
  section_names: u16
}

record sections(count, strings) align 8 {
  all: section(strings)[count] shown by name
}

record section(strings) {
  name: u32 name in header.sections.all[strings].data.content
  kind: u32
  flags: u64
  address: u64

  # The section's offset is one of these.
  unused: u64 if kind = 0
  symbols: u64 -> symbols(size, link) if kind = 2
  relocations: u64 -> relocations(size, kind) if kind = 4, 9
  nothing: u64 -> nothing if kind = 8           # such as .bss, which has a size but no bytes
  indexes: u64 -> indexes(size) if kind = 17, 18  # a group's sections, or those of symbols
  data: u64 -> data(size) if kind != 0, 2, 4, 8, 9, 17, 18

  size: u64
  link: u32
  info: u32
  alignment: u64
  entry_size: u64
}

# A section's own alignment is for its address in memory. In the file, only the tables that a linker
# reads in place have to be aligned.
record data(size) {
  content: bytes[size]
}

record indexes(size) align 4 {
  all: index[size bytes]
}

record index {
  value: u32
}

record nothing {
}

record symbols(size, strings) align 8 {
  all: symbol(strings)[size bytes] shown by name
}

record symbol(strings) {
  name: u32 name in header.sections.all[strings].data.content
  info: u8
  other: u8
  section: u16
  value: u64
  size: u64
}

record relocations(size, kind) align 8 {
  all: relocation(kind)[size bytes]
}

record relocation(section_kind) {
  offset: u64
  kind: u32
  symbol: u32
  addend: i64 if section_kind = 4
}
