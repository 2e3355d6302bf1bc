// Notices when the terminal stops taking output. term_ui waits half a second for a frame to be
// taken, and then lets the view's timers go on without saying so.
import screen_io { ScreenIo }

pub shared port Output = Frames { start_frame, finish_frame, is_stalled }

pub type Frames { untaken: Int = 0 }

pub fn Frames.new() -> Frames { Frames {} }

fn Frames.start_frame(edit self) { @untaken += 1 }

fn Frames.finish_frame(edit self) { @untaken -= 1 }

pub fn Frames.is_stalled(self) -> Bool { @untaken > 0 }

// Passes everything on to the real screen, and tells `Output` of each frame.
pub data WatchedScreen {}

pub WatchedScreen is ScreenIo {
  fn draw(self, text: Str) -> ScreenIo.draw {
    Output.start_frame()
    outcome = ScreenIo.draw(text)
    Output.finish_frame()
    outcome
  }

  forward size, palette, is_full_screen, hold, release, write, read, wait_for_resize, suspend
}
