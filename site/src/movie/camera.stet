// Paints a movie's pictures on canvases of its own, and has them encoded.
import browser
import ./encoder { Encoder }
import ./movie { Movie }
import ./yuv
import ../paint/painter { Painter }
import ../paint/scene { Scene }

// Gives the bytes of the whole movie's file, or none if anything fails on the way.
pub fn film(movie: Movie, report_percent: fn(Int)) -> List<u8>? {
  output = try encoder.open(movie)
  on_exit(() => output.close())
  var painter = Painter(document.create_element("canvas"))
  timing = movie.timing
  var planes = try await shoot(edit painter, movie.scene_of(0))
  for picture in 0..timing.count_pictures() {
    // The pictures at rest are all alike, so only the first is painted.
    if picture > 0 and timing.frame_of(picture) != timing.frame_of(picture - 1) {
      planes = try await shoot(edit painter, movie.scene_of(picture))
    }

    if not await output.add(picture, planes) { return none }
    report_percent(100 * picture / timing.count_pictures())
  }

  track = try await output.finish()

  // An encoder may drop pictures, and a browser may be slow to say that it has lost a canvas.
  if track.sizes.size != timing.count_pictures() or not painter.is_intact() { return none }
  track.file(movie.format)
}

fn shoot(edit painter: Painter, scene: Scene) -> Uint8Array? {
  await let_others_run()
  while not painter.paint_turn(scene, 1.0) { await let_others_run() }
  context = painter.sheet.context
  (width, height) = (context.canvas.width, context.canvas.height)
  pixels = context.get_image_data(0, 0, width, height) catch _ { return none }
  if not painter.is_intact() { return none }
  Uint8Array(yuv.from_rgba(pixels.data.list(), width, height))
}

// A hidden tab gets no frames, and its timers may wait a minute, but its messages come at once.
fn let_others_run() {
  channel = MessageChannel()
  on_exit(() => channel.port1.close())
  channel.port1.start()
  channel.port2.post_message(none)
  _ = await channel.port1.next_message()
}
