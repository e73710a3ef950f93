// A kaleidoscope whose mirrors can be slow. README.md has a map of the files.
import site
import widgets/toasts
import widgets/tooltips
import ./state/commands
import ./state/filming
import ./views/actions { Actions }
import ./views/caption { Caption }
import ./views/help { Help }
import ./views/mirror_controls { MirrorControls }
import ./views/movie_dialog { MovieDialog }
import ./views/movie_progress { MovieProgress }
import ./views/overlay_switches { OverlaySwitches }
import ./views/pen_picker { PenPicker }
import ./views/shape_picker { ShapePicker }
import ./views/stage { Stage }
import ./views/toolbar { Toolbar }
import ./views/transport { Transport }

// The page works in any folder of any site.
const config = site.Config { base: "./" }

view Page() {
  <main
    class="dark"
    class.stage-only={not commands.shows_controls}
    on.keydown={commands.hear(event)}
  >
    <div class="stage">
      <Stage/>
      <Toolbar/>
      <Caption/>
      <Transport/>
    </div>
    <aside aria-label="Controls">
      <h1>"The Kaleidoscope " <span>"That Lags"</span></h1>
      <ShapePicker/>
      <MirrorControls/>
      <PenPicker/>
      <OverlaySwitches/>
      <Actions/>
    </aside>
    if filming.is_making { <MovieProgress/> }
    if commands.shows_help { <Help/> }
    if filming.offered is some(offered) { <MovieDialog offered={offered}/> }
    <toasts.ToastList/>
    <tooltips.Tooltips/>
  </main>
}
