// Paints a movie's pictures on canvases of its own, has them encoded, and saves the file.
import browser
import ./encoder { Encoder }
import ./movie { Movie }
import ./mp4 { Track }
import ./yuv
import ../paint/painter { Painter }
import ../paint/scene { Scene }

// Returns false, and gives no file, if anything fails on the way.
pub fn save(movie: Movie, report_percent: fn(Int)) -> Bool {
  output = encoder.open(movie) else return false
  on_exit(() => output.close())
  await film(movie, output, report_percent)
}

fn film(movie: Movie, output: Encoder, report_percent: fn(Int)) -> Bool {
  // The pictures go to the encoder in order, and each is the one that was shot for its own frame.
  claim before Encoder.add(_, picture, given) {
    picture == Encoder.add.calls.size
      and last shoot(_, shot) returned some(taken)
      and identical(taken, given)
      and identical(shot.layout, movie.layout)
      and shot.drawing == movie.drawing
      and shot.frame == movie.timing.frame_of(picture)
  }

  // There's no file unless they all went in, and as many came out.
  claim before Files.download(_) {
    Encoder.add.calls.size == movie.timing.count_pictures()
      and last Track.file(track, format) returned some(_)
      and track.sizes.size == movie.timing.count_pictures()
      and format == movie.format
  }

  claim Files.download.calls.size == if result { 1 } else { 0 }

  var painter = Painter(document.create_element("canvas"))
  timing = movie.timing
  var planes = await shoot(edit painter, movie.scene_of(0)) else return false
  for picture in 0..timing.count_pictures() {
    invariant Encoder.add.calls.size == picture
    invariant last shoot(_, shot) returned some(taken)
      and identical(taken, planes)
      and identical(shot.layout, movie.layout)
      and shot.drawing == movie.drawing
      and shot.frame == timing.frame_of(max(picture - 1, 0))

    // The pictures at rest are all alike, so only the first is painted.
    if picture > 0 and timing.frame_of(picture) != timing.frame_of(picture - 1) {
      planes = await shoot(edit painter, movie.scene_of(picture)) else return false
    }

    if not await output.add(picture, planes) { return false }
    report_percent(100 * picture / timing.count_pictures())
  }

  track = await output.finish() else return false

  // An encoder may drop pictures, and a browser may be slow to say that it has lost a canvas.
  if track.sizes.size != timing.count_pictures() or not painter.is_intact() { return false }
  bytes = track.file(movie.format) else return false
  Files.download(File([Uint8Array(bytes)], "kaleidoscope.mp4", type: "video/mp4"))
  true
}

fn shoot(edit painter: Painter, scene: Scene) -> Uint8Array? {
  // Only a scene that's been painted to the end is used, and only if its canvases are intact.
  claim if result is not none {
    last Painter.paint_batch(_, painted, _) returned true
      and identical(painted, scene)
      and last Painter.is_intact returned true
  }

  await let_others_run()
  while not painter.paint_batch(scene, 1.0) { await let_others_run() }
  context = painter.sheet.context
  (width, height) = (context.canvas.width, context.canvas.height)
  pixels = context.get_image_data(0, 0, width, height) catch _ { return none }
  if not painter.is_intact() { return none }
  Uint8Array(yuv.from_rgba(pixels.data.list(), width, height))
}

// A hidden tab gets no frames, and its timers may wait a minute, but its messages come at once.
fn let_others_run() {
  channel = MessageChannel()
  channel.port1.start()
  channel.port2.post_message(none)
  _ = await channel.port1.next_message()
  channel.port1.close()
}
