// Which of two patterns is the newer, whichever tabs made them. Each time that a tab stores its
// pattern, it takes the next turn. A pattern is as new as the turn in which it was made, so one
// that Undo or Last drawing brings back is as old as it was.
import ./keeping
import ./last_drawing
import ../pattern { Pattern }
import ../pattern_code

// This has the latest turn, and then a word such as "checksum=turn" for each stored pattern.
const storage_key = "kaleidoscope.turns"

var latest = 0

// Every pattern that this tab has seen in storage, by its code's checksum.
var turns = Map<Text, Int>()

// Those that storage had no turn for. Another tab may have counted differently, so these stand.
var guessed = Set<Text>()

pub fn is_newer(one: Pattern, other: Pattern) -> Bool {
  turn_of(checksum_of(one)) > turn_of(checksum_of(other))
}

fn checksum_of(pattern: Pattern) -> Text { keeping.checksum(pattern_code.encode(pattern)) }

// A pattern that has never been stored has only just been made.
fn turn_of(checksum: Str) -> Int { @turns.get(checksum) else (@latest + 1) }

// Returns true if another tab has stored something since this one last did, or last caught up.
pub fn catch_up() -> Bool {
  known = copy @latest
  read_turns(Storage.get(:local, storage_key) else "")
  _ = note_stored()
  @latest != known
}

fn read_turns(record: Str) {
  (first, rest) = record.cut(' ')
  count = parse_turn(first) else return

  // A count that's behind this tab's was begun afresh, so their turns can't be compared.
  if count < @latest { return }
  @latest = count
  for word in (rest else "").words() {
    (checksum, number) = word.cut('=')
    turn = parse_turn(number else "") else continue
    if not @guessed.has(checksum) { @turns[checksum] = turn }
  }
}

fn parse_turn(text: Str) -> Int? { Int(try u32.of(try text.to_int())) }

// Gives each stored pattern's word. One that has no turn, as when an older page stored it, counts
// as just made, and the present pattern as newer than the last drawing.
fn note_stored() -> List<Text> {
  var words = List<Text>()
  for key in [last_drawing.storage_key, keeping.storage_key] {
    checksum = keeping.checksum(Storage.get(:local, key) else continue)
    if not @turns.has(checksum) {
      @guessed.add(checksum)
      @turns[checksum] = take_turn()
    }

    words.push("{checksum}={turn_of(checksum)}")
  }

  words
}

fn take_turn() -> Int {
  @latest += 1
  @latest
}

// A change makes a new pattern, even if it's just like an old one.
pub fn note_change(code: Str) { @turns[keeping.checksum(code)] = take_turn() }

// The patterns come first, so the turns are out of storage until the next `store`.
pub fn make_room() { _ = keeping.free_room_of(storage_key) }

pub fn store() {
  words = note_stored()
  _ = Storage.set(:local, storage_key, "{take_turn()} {words.join(" ")}")
}
