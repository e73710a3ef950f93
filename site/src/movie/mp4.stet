// Puts H.264 pictures in an MP4 file, as ISO/IEC 14496-12 and 14496-15 describe it.
import ./movie { Format }
import ../rules/mirror { frames_per_second }

// The kinds of unit in H.264 that matter here.
const key_slice = 5
const sequence_settings = 7
const picture_settings = 8

// The unit of time is one picture, so no length is rounded.
const ticks_per_second = frames_per_second

const no_rotation: [Int] = [0x1_0000, 0, 0, 0, 0x1_0000, 0, 0, 0, 0x4000_0000]

// Pictures in the order that they're shown.
pub type Track {
  sequence_settings: List<u8> = [],
  picture_settings: List<u8> = [],
  have_settings_changed: Bool = false,
  contents: List<u8> = [],
  pub readonly sizes: List<Int> = [],
  // The pictures that a player can start from. The file counts them from 1.
  keys: List<Int> = [],
}

pub fn Track.new() -> Track { Track {} }

// An encoder marks where each unit starts, but the file gives each one's size. The settings go in
// the file's header. If they ever change, they stay with their pictures from then on.
pub fn Track.add(edit self, picture: [u8]) {
  claim @sizes.size == old @sizes.size + 1

  start = @contents.size
  units = units_of(picture)
  for unit in units {
    kind = kind_of(unit)
    if kind == sequence_settings and @sequence_settings.is_empty() { @sequence_settings = unit }
    if kind == picture_settings and @picture_settings.is_empty() { @picture_settings = unit }
    if kind == sequence_settings or kind == picture_settings {
      if unit != @sequence_settings and unit != @picture_settings { @have_settings_changed = true }
      if not @have_settings_changed { continue }
    }

    @contents.put_be32(u32(unit.size))
    @contents.extend(unit)
  }

  @sizes.push(@contents.size - start)
  if units.any(unit => kind_of(unit) == key_slice) { @keys.push(@sizes.size) }
}

// No unit ends with a zero, so any there are padding before the next.
fn units_of(picture: [u8]) -> List<[u8]> {
  picture.split_bytes([0, 0, 1])
    .filter_map(part => part[..=try part.find_last_where(it => it != 0)])
}

fn kind_of(unit: [u8]) -> Int { Int(unit[0] & 0x1f) }

// Gives none if a player couldn't start at the first picture. The index comes before the pictures,
// so that it can play and seek before it has them all.
pub fn Track.file(self, format: Format) -> List<u8>? {
  if @keys.first() != 1 or @sequence_settings.size < 4 or @picture_settings.is_empty() {
    return none
  }

  brands = box("ftyp", ["isom", words([0]), "isomavc1mp41"])
  start = brands.size + @index(format, 0).size + box("mdat", []).size
  concat([brands, @index(format, start), box("mdat", [@contents])])
}

// `start` is where the first picture is in the file.
fn Track.index(self, format: Format, start: Int) -> List<u8> {
  length = @sizes.size
  (full_rate, full_volume, next_track) = (0x1_0000, 0x100_0000, 2)
  movie_header = box("mvhd", [
    words([0, 0, 0, ticks_per_second, length, full_rate, full_volume, 0, 0]),
    words(no_rotation),
    words([0, 0, 0, 0, 0, 0, next_track]),
  ])

  (is_enabled_in_movie, track_number) = (3, 1)
  track_header = box("tkhd", [
    words([is_enabled_in_movie, 0, 0, track_number, 0, length, 0, 0, 0, 0]),
    words(no_rotation),
    halves([format.width, 0, format.height, 0]),
  ])

  (no_language, is_in_this_file) = (0x55c4, 1)
  media = box("mdia", [
    box("mdhd", [words([0, 0, 0, ticks_per_second, length]), halves([no_language, 0])]),
    box("hdlr", [words([0, 0]), "vide", words([0, 0, 0]), "Video\0"]),
    box("minf", [
      box("vmhd", [words([1, 0, 0])]),
      box("dinf", [box("dref", [words([0, 1]), box("url ", [words([is_in_this_file])])])]),
      @tables(format, start),
    ]),
  ])

  box("moov", [movie_header, box("trak", [track_header, media])])
}

// Each picture lasts for one tick, and they're all in one run.
fn Track.tables(self, format: Format, start: Int) -> List<u8> {
  box("stbl", [
    box("stsd", [words([0, 1]), @description(format)]),
    box("stts", [words([0, 1, @sizes.size, 1])]),
    box("stss", [words([0, @keys.size]), words(@keys)]),
    box("stsc", [words([0, 1, 1, @sizes.size, 1])]),
    box("stsz", [words([0, 0, @sizes.size]), words(@sizes)]),
    box("stco", [words([0, 1, start])]),
  ])
}

fn Track.description(self, format: Format) -> List<u8> {
  (dots_per_inch, bits_per_pixel) = (72, 24)
  (version, four_byte_sizes, one_sequence, one_picture): (u8, u8, u8, u8) = (1, 0xff, 0xe1, 1)
  (bt709, srgb) = (1, 13)
  box("avc1", [
    words([0, 1, 0, 0, 0, 0]),
    halves([format.width, format.height, dots_per_inch, 0, dots_per_inch, 0, 0, 0, 1]),
    List.filled(32, u8(0)),
    halves([bits_per_pixel, 0xffff]),
    box("avcC", [
      [version],
      @sequence_settings[1..4],
      [four_byte_sizes, one_sequence],
      halves([@sequence_settings.size]),
      @sequence_settings,
      [one_picture],
      halves([@picture_settings.size]),
      @picture_settings,
    ]),
    // The primaries, the curve, the matrix, and that it has video's narrow range of levels.
    box("colr", ["nclx", halves([bt709, srgb, bt709]), [0]]),
  ])
}

fn box(name: Str, parts: [[u8]]) -> List<u8> {
  contents = concat(parts)
  concat([words([8 + contents.size]), name, contents])
}

fn words(numbers: [Int]) -> List<u8> {
  var bytes = List<u8>()
  for number in numbers { bytes.put_be32(u32(number)) }
  bytes
}

fn halves(numbers: [Int]) -> List<u8> {
  var bytes = List<u8>()
  for number in numbers { bytes.put_be16(u16(number)) }
  bytes
}
