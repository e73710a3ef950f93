// The browser's H.264 encoder. Only one movie is encoded at a time.
import browser
import ./movie { Format, Movie }
import ./mp4 { Track }
import ../rules/mirror { frames_per_second }

// Constrained Baseline at level 4.2. Any phone plays it, and its pictures are stored in order.
const codec = "avc1.42e02a"

// However long a movie is, it may have this many bytes for each pixel of its format. That's 21 MB
// for a square one. A short one is held to a rate that the level allows.
const bytes_per_pixel = 40
const most_bits_per_second = 40_000_000

// A player seeks by decoding on from the last key picture.
const pictures_per_key = 2 * frames_per_second

// Pictures are large until they're encoded, so no more than this many are left waiting.
const longest_queue = 4

// How the open encoder is getting on.
var queued = 0
var chunks = List<EncodedVideoChunk>()
var has_failed = false

pub type Encoder { video_encoder: VideoEncoder, format: Format }

fn settings_for(movie: Movie) -> VideoEncoderConfig {
  (width, height) = (movie.format.width, movie.format.height)
  bits = 8 * bytes_per_pixel * width * height
  VideoEncoderConfig(
    codec: codec,
    width: width,
    height: height,
    framerate: frames_per_second,
    bitrate: min(bits * frames_per_second / movie.timing.count_pictures(), most_bits_per_second),
    latency_mode: :quality,
    avc: AvcEncoderConfig(format: :annexb),
  )
}

pub fn can_encode(movie: Movie) -> Bool {
  if not window.supports("VideoEncoder") or not window.supports("VideoFrame") { return false }
  answer = await VideoEncoder.is_config_supported(settings_for(movie)) catch _ { return false }
  answer.supported == true
}

pub fn open(movie: Movie) -> Encoder? {
  @queued = 0
  @chunks = []
  @has_failed = false
  listeners = VideoEncoderInit()
  listeners.on_output(chunk => @chunks.push(chunk))
  listeners.on_error(_ => @has_failed = true)
  video_encoder = VideoEncoder(listeners) catch _ { return none }
  video_encoder.on_dequeue(_ => @queued = video_encoder.encode_queue_size)
  video_encoder.configure(settings_for(movie)) catch _ { return none }
  Encoder { video_encoder, format: movie.format }
}

pub fn Encoder.close(self) {
  if @video_encoder.state != :closed { @video_encoder.close() }
  encoder.chunks = []
}

fn microseconds(picture: Int) -> Int { picture * 1_000_000 / frames_per_second }

// `planes` are as yuv.stet makes them. Returns false if the encoder has failed.
pub fn Encoder.add(self, picture: Size, planes: Uint8Array) -> Bool {
  await until encoder.queued < longest_queue or encoder.has_failed
  frame = VideoFrame(
    planes,
    format: :i420,
    coded_width: @format.width,
    coded_height: @format.height,
    timestamp: microseconds(picture),
    duration: microseconds(picture + 1) - microseconds(picture),
    color_space: VideoColorSpaceInit(
      primaries: :bt709,
      transfer: :iec61966_2_1,
      matrix: :bt709,
      full_range: false,
    ),
  ) catch _ {
    return false
  }

  @video_encoder.encode(frame, key_frame: picture % pictures_per_key == 0) catch _ {
    encoder.has_failed = true
  }

  frame.close()
  encoder.queued = @video_encoder.encode_queue_size
  not encoder.has_failed
}

// Gives none if the encoder has failed, or has put any picture out of its place.
pub fn Encoder.finish(self) -> Track? {
  await @video_encoder.flush() catch _ { return none }
  var track = Track()
  for picture, chunk in encoder.chunks {
    if (chunk.timestamp * F64(frames_per_second) / 1e6).round() != F64(picture) { return none }
    bytes = Uint8Array(chunk.byte_length)
    chunk.copy_to(bytes)
    track.add(bytes.list())
  }

  track
}
