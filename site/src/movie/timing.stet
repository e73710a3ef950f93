// Which frame of a ripple each picture of its movie shows.
import ../rules/mirror { frames_per_second }

// A longer ripple is sped up until it fits in this many pictures.
const most_moving = 20 * frames_per_second

// The movie ends with this many pictures of the last frame.
const resting = 2 * frames_per_second

pub data Timing { last_frame: Int } where last_frame >= 1

pub fn Timing.speed(self) -> Int {
  claim (result - 1) * 1200 < @last_frame <= result * 1200

  @last_frame.ceil_div(most_moving)
}

// How many pictures come before the last frame.
fn Timing.count_moving(self) -> Size { @last_frame.ceil_div(@speed()) }

pub fn Timing.count_pictures(self) -> Size {
  claim (result - 121) * @speed() < @last_frame <= (result - 120) * @speed()

  // No movie is longer than 22 seconds.
  claim 120 < result <= 1320

  @count_moving() + resting
}

pub fn Timing.frame_of(self, picture: Size) -> Int {
  claim result == if picture < @count_pictures() - 120 { picture * @speed() } else { @last_frame }

  if picture < @count_moving() { picture * @speed() } else { @last_frame }
}

// A movie is never cut: it runs from the first frame to the last, and never goes back or leaps.
pub proof fn a_movie_has_the_whole_ripple(timing: Timing, picture: Size) {
  require picture + 1 < timing.count_pictures()
  claim timing.frame_of(0) == 0
  claim timing.frame_of(timing.count_pictures() - 1) == timing.last_frame
  claim 0 <= timing.frame_of(picture + 1) - timing.frame_of(picture) <= timing.speed()
}
