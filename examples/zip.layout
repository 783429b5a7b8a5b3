# A ZIP archive with no comment, no data descriptors and no ZIP64 records.
#
# Calling the directory unordered says that the order of the files doesn't matter to you. It does
# to a JAR or an EPUB, which need one particular file to come first.
root trailer at end - 22

record trailer {
  signature: u32 = 0x06054b50
  disk: u16 = 0
  directory_disk: u16 = 0
  count_on_disk: u16
  count: u16
  directory_size: u32
  directory: u32 -> directory(count)
  comment_size: u16 = 0
}

record directory(count) {
  files: file[count] unordered by name
}

record file {
  signature: u32 = 0x02014b50
  made_by: u16
  version_needed: u16
  flags: u16
  method: u16
  time: u16
  date: u16
  crc: u32
  stored_size: u32
  size: u32
  name_size: u16
  extra_size: u16
  comment_size: u16
  disk: u16
  internal_attributes: u16
  external_attributes: u32
  local: u32 -> local(stored_size)
  name: bytes[name_size]
  extra: bytes[extra_size]
  comment: bytes[comment_size]
}

record local(data_size) {
  signature: u32 = 0x04034b50
  version_needed: u16
  flags: u16
  method: u16
  time: u16
  date: u16
  crc: u32
  stored_size: u32
  size: u32
  name_size: u16
  extra_size: u16
  name: bytes[name_size]
  extra: bytes[extra_size]
  data: bytes[data_size]
}
