const sequence: [u8] = [0x67, 0x42, 0xc0, 0x20, 0x8c]
const settings: [u8] = [0x68, 0xce]
const long_mark: [u8] = [0, 0, 0, 1]
const short_mark: [u8] = [0, 0, 1]

fn number_at(bytes: [u8], at: Int) -> Int { bytes.be32(at) else panic("it's cut short") }

// The contents of the box at a path such as "moov/trak". The boxes have to fill their parent.
fn find(bytes: [u8], path: Str) -> List<u8> {
  (name, rest) = path.cut('/')
  var found = List<List<u8>>(), at = 0
  while at < bytes.size {
    size = number_at(bytes, at)
    if bytes[at + 4..at + 8] == name.bytes { found.push(bytes[at + 8..at + size]) }
    at += size
  }

  expect at == bytes.size and found.size == 1
  if rest is some(inner) { find(found[0], inner) } else { found[0] }
}

// The numbers in one of the tables, after its version.
fn numbers_in(file: [u8], name: Str) -> List<Int> {
  find(file, "moov/trak/mdia/minf/stbl/{name}")[4..].chunks(4).map(it => number_at(it, 0))
}

// Each picture, as a player would find it.
fn pictures_in(file: [u8]) -> List<List<u8>> {
  var pictures = List<List<u8>>(), at = numbers_in(file, "stco")[1]
  for size in numbers_in(file, "stsz")[2..] {
    pictures.push(file[at..at + size])
    at += size
  }

  expect at == file.size
  pictures
}

fn first_picture() -> List<u8> {
  concat([long_mark, sequence, long_mark, settings, short_mark, [0x65, 9]])
}

fn file_of(pictures: [List<u8>]) -> List<u8>? {
  var track = Track()
  for picture in pictures { track.add(picture) }
  track.file(:tall)
}

test "a player finds each picture, and those that it can seek to" (later: List<(Bool, List<u8>)>) {
  var given: List<List<u8>> = [first_picture()], stored: List<List<u8>> = [[0, 0, 0, 2, 0x65, 9]]
  var keys: List<Int> = [1]
  for (is_key, bytes) in later {
    // H.264 escapes what would look like a mark, and ends each unit with a set bit.
    slice = concat([[if is_key { 0x65 } else { 0x41 }], bytes.replace([0], [0, 0, 3]), [0x80]])
    header = if is_key { concat([long_mark, sequence, short_mark, settings]) } else { [] }
    given.push(concat([header, long_mark, slice]))
    var sized = List<u8>()
    sized.put_be32(u32(slice.size))
    stored.push(sized + slice)
    if is_key { keys.push(given.size) }
  }

  file = file_of(given) else panic("it starts with a key picture")
  expect pictures_in(file) == stored
  expect numbers_in(file, "stss") == [keys.size] + keys
  expect numbers_in(file, "stts") == [1, given.size, 1]
  expect numbers_in(file, "stsc") == [1, 1, given.size, 1]
  for header in [find(file, "moov/mvhd"), find(file, "moov/trak/mdia/mdhd")] {
    expect (number_at(header, 12), number_at(header, 16)) == (60, given.size)
  }

  expect number_at(find(file, "moov/trak/tkhd"), 20) == given.size
}

test "the header has the size, the encoder's settings and the colors" {
  file = file_of([first_picture()]) else panic("it starts with a key picture")
  expect find(file, "moov/mvhd").size == 100
  expect find(file, "moov/trak/tkhd")[76..] == [2, 0xd0, 0, 0, 5, 0, 0, 0]
  entry = find(find(file, "moov/trak/mdia/minf/stbl/stsd")[8..], "avc1")
  expect entry[24..28] == [2, 0xd0, 5, 0]
  expect find(entry[78..], "avcC")
    == concat([[1, 0x42, 0xc0, 0x20, 0xff, 0xe1, 0, 5], sequence, [1, 0, 2], settings])
  expect find(entry[78..], "colr") == concat(["nclx", [0, 1, 0, 13, 0, 1, 0]])
}

test "settings that change stay with their picture, and so do all of its slices" {
  second = concat([long_mark, [0x68, 7], short_mark, [0x65, 1], short_mark, [0x65, 2, 0, 0]])
  file =
    file_of([first_picture(), second, first_picture()]) else panic("it starts with a key picture")
  expect pictures_in(file)[1] == [0, 0, 0, 2, 0x68, 7, 0, 0, 0, 2, 0x65, 1, 0, 0, 0, 2, 0x65, 2]
  expect pictures_in(file)[2].contains(settings)
  expect numbers_in(file, "stss") == [3, 1, 2, 3]
}

test "there's no file that couldn't be played from its start" {
  expect file_of([]) is none
  expect file_of([concat([long_mark, [0x65, 9]])]) is none
  expect file_of([concat([long_mark, [0x41, 9]]), first_picture()]) is none
}
