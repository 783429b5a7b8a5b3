# A file starts with the offsets of two strings.
gaps fill 0            # Zeros between records are padding.
root header at 0

record header {
  name: u8 -> string   # a link: one byte, which holds a string's offset
  author: u8 -> string
}

record string {
  letters: text        # bytes up to a zero
}
