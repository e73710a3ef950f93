// Which of two patterns is the newer, whichever tabs made them. Each time that a tab stores its
// pattern, it takes the next stamp from a count that all tabs share. A pattern keeps the stamp that
// it was made with, so one that Undo or Last drawing brings back is as old as it was.
//
// Tabs share that in an `order`, such as "3 4183716115=2 3244200960=1". It has the latest stamp,
// and then each stored pattern's checksum and stamp.
import ./local_storage { Codes }
import ../pattern { Pattern }
import ../pattern_code { checksum }

pub type Recency {
  latest: Int,
  // Every pattern that this tab has seen in storage, by its code's checksum.
  stamps: Map<Text, Int>,
  // Those that the order had no stamp for. Another tab may have counted differently, so these
  // stand.
  guessed: Set<Text>,
}

pub fn Recency.new() -> Recency { Recency { latest: 0, stamps: Map(), guessed: Set() } }

pub fn Recency.is_newer(self, one: Pattern, other: Pattern) -> Bool {
  @stamp_of(checksum(pattern_code.encode(one))) > @stamp_of(checksum(pattern_code.encode(other)))
}

// A pattern that has never been stored has only just been made.
fn Recency.stamp_of(self, sum: Str) -> Int { @stamps.get(sum) else (@latest + 1) }

// Returns true if another tab has stored something since this one last did, or last caught up.
pub fn Recency.catch_up(edit self, order: Str, stored: Codes) -> Bool {
  known = @latest
  @read_order(order)
  _ = @stamp_all(stored)
  @latest != known
}

// Gives the order to store. An edit makes a new pattern, even if it's just like an old one.
pub fn Recency.note_store(edit self, stored: Codes, is_edit: Bool) -> Text {
  if is_edit and stored.present is some(code) { @stamp(checksum(code)) }
  words = @stamp_all(stored)
  @latest += 1
  "{@latest} {words.join(" ")}"
}

fn Recency.read_order(edit self, order: Str) {
  (first, rest) = order.cut(' ')
  count = parse_stamp(first) else return

  // A count that's behind this tab's was begun afresh, so their stamps can't be compared.
  if count < @latest { return }
  @latest = count
  for word in (rest else "").words() {
    (sum, number) = word.cut('=')
    stamp = parse_stamp(number else "") else continue
    if not @guessed.has(sum) { @stamps[sum] = stamp }
  }
}

fn parse_stamp(text: Str) -> Int? { Int(try u32.of(try text.to_int())) }

// Gives each stored pattern's word of the order. One that has no stamp, as when an older page
// stored it, counts as just made, and the present pattern as newer than the last drawing.
fn Recency.stamp_all(edit self, stored: Codes) -> List<Text> {
  var words = List<Text>()
  for code in [stored.last, stored.present] {
    sum = checksum(code else continue)
    if not @stamps.has(sum) {
      @guessed.add(sum)
      @stamp(sum)
    }

    words.push("{sum}={@stamp_of(sum)}")
  }

  words
}

fn Recency.stamp(edit self, sum: Str) {
  @latest += 1
  @stamps[sum] = @latest
}
