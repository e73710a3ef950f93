import ../rules/drawing { max_frame }

fn frames_of(timing: Timing) -> List<Int> {
  List.filled_by(timing.count_pictures(), picture => timing.frame_of(picture))
}

// This counts the frames off as README.md tells it.
fn plain_frames(last_frame: Int) -> List<Int> {
  var speed = 1
  while speed * 1200 < last_frame { speed += 1 }
  var frames = List<Int>(), frame = 0
  while frame < last_frame {
    frames.push(frame)
    frame += speed
  }

  frames + List.filled(120, last_frame)
}

test "the pictures show the frames that a plain count gives" (later: u16) {
  last_frame = 1 + Int(later)
  expect frames_of(Timing { last_frame }) == plain_frames(last_frame)
}

test "so they do on each side of a change of speed, and for the longest ripple" {
  last_frame = each(1, 30, 1199, 1200, 1201, 2399, 2400, 2401, max_frame + 2000)
  expect frames_of(Timing { last_frame }) == plain_frames(last_frame)
}

test "a ripple of 1,201 frames shows every other one, and then its last" {
  frames = frames_of(Timing { last_frame: 1201 })
  expect frames[..3] == [0, 2, 4] and frames[600] == 1200
  expect frames[601..] == List.filled(120, 1201)
}
