// The pattern that's being made, and the ways to change it.
import extra/undo
import ./hand
import ./last_drawing
import ./playback
import ../doodle
import ../geometry/dab
import ../geometry/layout { Layout, Viewport, Zoom }
import ../geometry/vector { Vector }
import ../pattern { Pattern, Work }
import ../rules/cell { Petals, Shape }
import ../rules/drawing { Brush, Drawing, Ink, Pen, Touch }
import ../rules/mirror { Delay, Mirror, Tint }

type Slider = petals | zoom | delay(Mirror) | tint(Mirror)

// How a pattern came to be showing.
pub type Origin =
  // It's a link that has never been changed, so the person is only looking at it.
  | link
  // It was put there whole, as by Clear, Surprise me, Last drawing or Undo.
  | placed
  // A stroke, an erasure or a setting has just made it.
  | edited

// What's showing, or what Undo or Redo would show. Two in a row differ in `replacements` if one
// took the other's place, and not if it was made by editing the other.
pub data Version {
  pattern: Pattern,
  is_drawn_on: Bool = false,
  origin: Origin = :placed,
  replacements: Int = 0,
}

// Whether the two have the same shape, mirrors and Size.
spec fn Version.is_set_as(self, other: Version) -> Bool {
  @pattern == Pattern { ..other.pattern, drawing: @pattern.drawing }
}

pub var showing = Version { pattern: Pattern { drawing: doodle.sample(:triangle) } }
pub var pen = Pen {}
var history = undo.History<Version>.new(max_steps: 200)
var last_slid: Slider? = none
var stage_size = (960.0, 800.0)

// Claims name the var instead, since a proof can't say that a live value is as it was.
pub live pattern = @showing.pattern
pub live is_only_looking = @showing.origin == :link
pub live is_edited = @showing.origin == :edited

// Each of these is a live value of its own, so that a new mark doesn't lay the cells out again.
pub live shape = @showing.pattern.shape
pub live glazing = @showing.pattern.glazing

pub live viewport = Viewport {
  width: @stage_size.0,
  height: @stage_size.1,
  zoom: @showing.pattern.zoom,
}

pub live cells = Layout(@shape, @glazing, @viewport)

// The page opens on a sample, which makes way for the person's first stroke.
live sample = doodle.sample(@shape)
pub live shows_sample = @showing.pattern.drawing == @sample

pub live can_undo = @history.can_undo()
pub live can_redo = @history.can_redo()
pub live can_bring_back_last = last_drawing.kept is some(kept) and kept != @showing.pattern
pub live can_erase = not @shows_sample and @showing.pattern.drawing.has_ink(@pen.ink)

pub fn work() -> Work {
  Work { pattern: @showing.pattern, is_drawn_on: @showing.is_drawn_on }
}

pub fn resize(width: F64, height: F64) { @stage_size = (max(width, 1.0), max(height, 1.0)) }

pub fn set_shape(shape: Shape) {
  begin_step()
  reshape(shape)
}

pub fn set_petals(petals: Petals) {
  slide(:petals)
  reshape(:wedge(petals))
}

fn reshape(shape: Shape) {
  if @shows_sample { @showing.pattern.drawing = doodle.sample(shape) }
  @showing.pattern.shape = shape
}

pub fn set_zoom(zoom: Zoom) {
  slide(:zoom)
  @showing.pattern.zoom = zoom
}

pub fn set_delay(mirror: Mirror, delay: Delay) {
  slide(:delay(mirror))
  @showing.pattern.glazing.glass(mirror).delay = delay
}

pub fn set_tint(mirror: Mirror, tint: Tint) {
  slide(:tint(mirror))
  @showing.pattern.glazing.glass(mirror).tint = tint
}

pub fn set_ink(ink: Ink) { @pen.ink = ink }

pub fn set_brush(brush: Brush) { @pen.brush = brush }

pub fn begin_stroke() {
  begin_step()
  if @shows_sample { @showing.pattern.drawing = Drawing() }
  @showing.is_drawn_on = true
}

pub fn add_mark(point: Vector, touch: Touch) {
  frame = playback.record()
  @showing.pattern.drawing.add(dab.mark_at(point, frame, touch, @pen))
}

// Takes the sample's place as the page opens, so there's nothing to undo.
pub fn begin_with(first: Work) {
  @showing = Version { pattern: first.pattern, is_drawn_on: first.is_drawn_on }
  playback.preview()
}

pub fn look_at(link: Pattern) { replace_with(Version { pattern: link, origin: :link }) }

// Unlike Clear and Surprise me, this isn't a change to a link that's showing.
pub fn bring_back(earlier: Work) {
  // A pattern that replaced itself would take the last drawing's place.
  if earlier.pattern == @showing.pattern { return }
  replace_with(Version { pattern: earlier.pattern, is_drawn_on: earlier.is_drawn_on })
  playback.preview()
}

pub fn bring_back_last() {
  last_drawing.catch_up()
  bring_back(Work { pattern: last_drawing.kept else return, is_drawn_on: true })
}

pub fn surprise() {
  start_over_with(doodle.surprise(Random.below(1 << 30)))
  playback.introduce()
}

pub fn clear() {
  claim @pen == old @pen and @showing.is_set_as(old @showing)
  claim @showing.pattern.drawing.is_empty()

  if @showing.pattern.drawing.is_empty() { return }
  start_over_with(Pattern { ..@showing.pattern, drawing: Drawing() })
}

// This is a change to a link that's showing, as a stroke is. So if Undo comes back to that link,
// it's no longer only looked at, and is remembered like any other pattern.
fn start_over_with(fresh: Pattern) {
  @showing.origin = :placed
  replace_with(Version { pattern: fresh })
}

fn replace_with(other: Version) {
  end_step()
  @history.record(@showing)
  go_on_to(Version { ..other, replacements: @showing.replacements + 1 })
}

pub fn erase_ink() {
  claim @pen == old @pen and @showing.is_set_as(old @showing)
  claim old @shows_sample
    or every mark in @showing.pattern.drawing.marks { mark.pen.ink != @pen.ink }
  claim @showing.pattern.drawing.looks_without(@pen.ink)
    == (old @showing).pattern.drawing.looks_without(@pen.ink)

  if not @can_erase { return }
  if @showing.pattern.drawing.marks.all(mark => mark.pen.ink == @pen.ink) { return clear() }
  begin_step()
  @showing.pattern.drawing = @showing.pattern.drawing.without(@pen.ink)
  playback.skip_to_end()
}

// Starts a change that Undo takes back as a whole. That ends any stroke that's being drawn.
fn begin_step() {
  // Ending a stroke adds its last mark, in the pen's ink. These claims are here for `erase_ink`,
  // whose own rely on there being no other change.
  claim @pen == old @pen and @showing.is_set_as(old @showing)
  claim @showing.pattern.drawing.looks_without(@pen.ink)
    == (old @showing).pattern.drawing.looks_without(@pen.ink)

  end_step()
  @showing.origin = :edited
  @history.record(@showing)
}

fn end_step() {
  hand.lift()
  @last_slid = none
}

// Moves of one slider in a row are one step.
fn slide(slider: Slider) {
  if @last_slid != slider { begin_step() }
  @last_slid = slider
}

pub fn step_back() {
  end_step()
  var earlier = copy @showing
  if not @history.undo(edit earlier) { return }

  // Two drawings that changed places change back. If the earlier pattern isn't a drawing of the
  // person's, it never took the last drawing's place, so there's nothing to swap.
  if is_replaced_by(earlier) and earlier.is_drawn_on { last_drawing.keep(work()) }
  show(earlier)
  playback.skip_to_end()
}

pub fn step_forward() {
  end_step()
  var later = copy @showing
  if not @history.redo(edit later) { return }
  go_on_to(later)
  playback.skip_to_end()
}

// Redo comes this way too, so it keeps a drawing just as the step itself did.
fn go_on_to(later: Version) {
  // A link that's only looked at isn't stored, so the drawing before it is still remembered.
  if is_replaced_by(later) and later.origin != :link { last_drawing.keep(work()) }
  show(later)
}

fn is_replaced_by(other: Version) -> Bool { other.replacements != @showing.replacements }

fn show(shown: Version) {
  @showing = shown

  // An edit that Undo or Redo comes back to isn't made again.
  if shown.origin == :edited { @showing.origin = :placed }
}
