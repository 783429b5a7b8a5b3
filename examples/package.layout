# A small made-up package format, with a symbol table, code and a string pool.
gaps fill 0 stray 3
numbering symbol from 1         # 0 means "calls nothing"
root header at 0

record header {
  magic: u16 = 0x4b50
  size: u32 file_size
  count: u32
  pad 2
  table: u32 -> table(count)
}

record table(count) align 4 {
  symbols: symbol[count] unordered by name.letters
}

record symbol {
  name: u32 -> string
  id: u32 defines symbol
  calls: u32 refers symbol
  body: i32 -> body from field null 0
}

record body align 4 {
  source: u32 -> string
  length: u16
  code: bytes[length]
}

record string pooled {
  letters: text
}
