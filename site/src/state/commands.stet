// The keyboard's shortcuts.
import widgets/shortcuts { Command }
import ./filming
import ./overlay
import ./playback
import ./saving
import ./studio

pub type Action =
  | replay
  | play_or_pause
  | frame_back
  | frame_on
  | undo
  | redo
  | erase
  | clear
  | surprise
  | save
  | movie
  | mirrors
  | delays
  | controls
  | help

pub const all: List<Command<Action>> = [
  Command { id: :replay, label: "Replay", keys: "r" },
  Command { id: :play_or_pause, label: "Play or pause", keys: "p" },
  Command { id: :frame_back, label: "One frame back", keys: "," },
  Command { id: :frame_on, label: "One frame on", keys: "." },
  Command { id: :undo, label: "Undo", keys: "mod+z" },
  Command { id: :redo, label: "Redo", keys: "mod+shift+z" },
  Command { id: :erase, label: "Erase this ink", keys: "e" },
  Command { id: :clear, label: "Clear", keys: "c" },
  Command { id: :surprise, label: "Surprise me", keys: "n" },
  Command { id: :save, label: "Save picture", keys: "s" },
  Command { id: :movie, label: "Save movie", keys: "v" },
  Command { id: :mirrors, label: "Show mirrors", keys: "m" },
  Command { id: :delays, label: "Show delays", keys: "d" },
  Command { id: :controls, label: "Hide the controls", keys: "f" },
  Command { id: :help, label: "How it works", keys: "?" },
]

pub var shows_controls = true
pub var shows_help = false
var listener = shortcuts.Listener()

pub fn hear(key: KeyEvent) {
  wanted = @listener.press(key, all) else return
  if not key.repeat or wanted.repeats() { run(wanted) }
}

// Other keys act once however long they're held, or a run of surprises would soon use up Undo.
fn Action.repeats(self) -> Bool { self is :frame_back | :frame_on | :undo | :redo }

pub fn run(wanted: Action) {
  match wanted {
    :replay => playback.replay()
    :play_or_pause => playback.play_or_pause()
    :frame_back => playback.seek(playback.frame - 1)
    :frame_on => playback.seek(playback.frame + 1)
    :undo => studio.step_back()
    :redo => studio.step_forward()
    :erase => studio.erase_ink()
    :clear => studio.clear()
    :surprise => studio.surprise()
    :save => if not studio.pattern.drawing.is_empty() { saving.save_picture() }
    :movie => filming.offer()
    :mirrors => overlay.toggle_mirrors()
    :delays => overlay.toggle_delays()
    :controls => @shows_controls = not @shows_controls
    :help => @shows_help = true
  }
}

pub fn close_help() { @shows_help = false }
