import icons
import ./icon_button { IconButton }
import ../state/commands
import ../state/studio

pub view Toolbar() {
  <div class="floating toolbar" role="group" aria-label="Tools">
    // It comes first, since the bar grows to the left, so no other button moves when it appears.
    if studio.can_bring_back_last {
      <button class="ghost last-drawing" on.click={studio.bring_back_last()}>"Last drawing"</button>
    }
    <IconButton
      label="Undo"
      icon={icons.undo_2}
      disabled={not studio.can_undo}
      on.click={studio.step_back()}
    />
    <IconButton
      label="Redo"
      icon={icons.redo_2}
      disabled={not studio.can_redo}
      on.click={studio.step_forward()}
    />
    <IconButton
      label="Clear"
      icon={icons.trash_2}
      disabled={studio.pattern.drawing.is_empty()}
      on.click={studio.clear()}
    />
    <IconButton
      label={if commands.shows_controls { "Hide the controls" } else { "Show the controls" }}
      icon={if commands.shows_controls { icons.maximize } else { icons.sliders_horizontal }}
      on.click={commands.run(:controls)}
    />
    <IconButton
      label="How it works"
      icon={icons.circle_question_mark}
      on.click={commands.run(:help)}
    />
  </div>
}
