// What the person has drawn and when, and how much of it a late copy shows.

// This keeps most repaints to seconds, and a link to about 100 KB.
pub const max_marks = 12_000

// The hue is an angle on the OKLCH color wheel, where equal turns look about equal.
pub table Ink | label: Str | hue: Int {
  rose        | "Rose"     | 0
  ember       | "Ember"    | 45
  gold        | "Gold"     | 90
  leaf        | "Leaf"     | 145
  lagoon      | "Lagoon"   | 195
  sky         | "Sky"      | 250
  violet      | "Violet"   | 305
}

pub table Brush | label: Str | width: F64 {
  fine          | "Fine"     | 0.012
  medium        | "Medium"   | 0.028
  bold          | "Bold"     | 0.06
}

pub data Pen { ink: Ink = :gold, brush: Brush = :medium }

// A position is counted in thousandths of the triangle's side, from the middle of the screen.
pub type Coordinate = Int where -farthest <= it <= farthest

// No screen shows this far, at any zoom.
pub const farthest = 15_000

// This is 200 days. The clock runs only while something moves, so only a made-up link gets here.
pub const max_frame = 1 << 30

pub type Frame = Int where 0 <= it <= max_frame

pub type Touch = down | move | up

// A mark is kept where the hand made it, even outside the chamber. It's folded in when it's
// painted, so a change of shape loses nothing.
pub data Mark { x: Coordinate, y: Coordinate, frame: Frame, touch: Touch, pen: Pen }

pub type Drawing { pub readonly marks: List<Mark> }
  claim @marks.size <= max_marks
  claim every later in 0..@marks.size {
    every earlier in 0..later { @marks[earlier].frame <= @marks[later].frame }
  }

pub fn Drawing.new() -> Drawing { Drawing { marks: [] } }

pub fn Drawing.is_empty(self) -> Bool { @marks.is_empty() }

pub fn Drawing.is_full(self) -> Bool { @marks.size == max_marks }

pub fn Drawing.last_frame(self) -> Frame { @marks.last()?.frame else 0 }

// Returns false if there's no room for the mark, or it's older than the last one.
pub fn Drawing.add(edit self, mark: Mark) -> ignorable Bool {
  claim result
    == (old @marks.size < max_marks and every other in old @marks { other.frame <= mark.frame })
  claim @marks == if result { old @marks + [mark] } else { old @marks }

  if @is_full() or mark.frame < @last_frame() { return false }
  @marks.push(mark)
  true
}

pub fn Drawing.has_ink(self, ink: Ink) -> Bool { @marks.any(mark => mark.pen.ink == ink) }

// What's left when an ink is erased. Each erased mark takes with it the wait for the next.
pub fn Drawing.without(self, ink: Ink) -> Drawing {
  // The other inks' marks are all that's left, in their places and in their order.
  claim every mark in result.marks { mark.pen.ink != ink }
  claim result.looks_without(ink) == @looks_without(ink)

  // The first starts when the drawing did, and each is followed by the same wait as before. So the
  // one after a gap takes the frame that the gap began with.
  claim if not result.is_empty() { result.marks[0].frame == @marks[0].frame }
  claim every i, mark in @marks {
    at = count_others(@marks[..i], ink)
    if mark.pen.ink != ink and at + 1 < result.marks.size {
      result.marks[at + 1].frame == result.marks[at].frame + wait_after(@marks, i)
    }
  }

  // Erasing never makes the drawing take longer.
  claim result.last_frame() <= @last_frame()

  // No line crosses a gap, and none is broken anywhere else.
  claim every i, mark in @marks {
    if mark.pen.ink != ink {
      (result.marks[count_others(@marks[..i], ink)].touch == :down)
        == (mark.touch == :down or (i > 0 and @marks[i - 1].pen.ink == ink))
    }
  }

  var left = List<Mark>(), frame = @marks.first()?.frame else 0
  for i, mark in @marks {
    invariant left.size == count_others(@marks[..i], ink)
    invariant frame <= (@marks.get(i)?.frame else @last_frame())
    invariant if not @is_empty() { (left.first()?.frame else frame) == @marks[0].frame }
    invariant every j in 0..i {
      at = count_others(@marks[..j], ink)
      if @marks[j].pen.ink != ink {
        at < left.size
          and left[at].touch == touch_without(@marks, j, ink)
          and (left.get(at + 1)?.frame else frame) == left[at].frame + wait_after(@marks, j)
      }
    }

    if mark.pen.ink == ink { continue }
    left.push(Mark { ..mark, frame, touch: touch_without(@marks, i, ink) })
    if @marks.get(i + 1) is some(next) { frame += next.frame - mark.frame }
  }

  Drawing { marks: left }
}

spec fn wait_after(marks: [Mark], index: Int) -> Int {
  if 0 <= index < marks.size - 1 { marks[index + 1].frame - marks[index].frame } else { 0 }
}

// All that erasing an ink mustn't change.
pub spec fn Drawing.looks_without(self, ink: Ink) -> [(Int, Int, Pen)] {
  @marks.filter(mark => mark.pen.ink != ink).map(look)
}

spec fn look(mark: Mark) -> (Int, Int, Pen) { (mark.x, mark.y, mark.pen) }

spec fn count_others(marks: [Mark], ink: Ink) -> Int { marks.count(mark => mark.pen.ink != ink) }

fn follows(marks: [Mark], index: Int, ink: Ink) -> Bool {
  index > 0 and marks[index - 1].pen.ink == ink
}

// The ink can change in the middle of a stroke, so erasing may cut one into pieces.
fn touch_without(marks: [Mark], index: Int, ink: Ink) -> Touch {
  // A piece starts afresh, or a line would join it to whatever now comes before.
  if follows(marks, index, ink) { return :down }

  // Its last two marks alone would look like a tap, and swell into a drop.
  is_stub = follows(marks, index - 1, ink) and marks[index - 1].touch != :down
  if is_stub and marks[index].touch == :up { :move } else { marks[index].touch }
}

// How many of the marks a copy shows at `frame`, if it runs `delay` frames late.
pub fn Drawing.count_shown(self, frame: Int, delay: Size) -> Size {
  claim result <= @marks.size
  claim every i, mark in @marks { (i < result) == (mark.frame + delay <= frame) }

  @marks.partition_point(mark => mark.frame + delay <= frame)
}

// The frame at which the slowest of the copies gets the last mark.
pub fn Drawing.caught_up_at(self, delays: [Size]) -> Int {
  // From then on every copy shows the whole drawing, so they all have the same shapes.
  claim every frame: Int {
    if frame >= result {
      every delay in delays { @count_shown(frame, delay) == @marks.size }
    }
  }

  // It's the first such frame.
  claim if not @is_empty() and not delays.is_empty() {
    any delay in delays { @count_shown(result - 1, delay) < @marks.size }
  }

  @last_frame() + (delays.max() else 0)
}
