// The buttons that act on the whole kiln.
import icons { Icon }
import ./burn
import ./commands
import ./rules/stack { Stack }
import ./studio

pub view Tools() {
  fn empty_kiln() {
    commands.drop_everything()
    studio.change_to(Stack.empty(studio.job.kiln))
  }

  <div class="tools" role="group" aria-label="Tools">
    <button
      class="ghost icon"
      aria-label="Undo"
      data-tip="Undo"
      disabled={not studio.can_undo}
      on.click={commands.run(:undo)}
    >
      <Icon name={icons.undo_2}/>
    </button>
    <button
      class="ghost icon"
      aria-label="Redo"
      data-tip="Redo"
      disabled={not studio.can_redo}
      on.click={commands.run(:redo)}
    >
      <Icon name={icons.redo_2}/>
    </button>
    <button
      class="ghost icon"
      aria-label="Empty the kiln"
      data-tip="Empty the kiln"
      disabled={studio.stack.parts.is_empty()}
      on.click={empty_kiln()}
    >
      <Icon name={icons.trash_2}/>
    </button>
    <button
      class="ghost icon"
      aria-label="Show the heat"
      data-tip="Show the heat"
      aria-pressed={commands.shows_heat}
      on.click={commands.run(:toggle_heat)}
    >
      <Icon name={icons.thermometer}/>
    </button>
  </div>
}

pub view FiringButtons() {
  fn light() {
    commands.drop_everything()
    burn.light(studio.stack)
  }

  <div class="buttons">
    if burn.is_heating {
      <button autofocus on.click={burn.open()}>"Skip the wait"</button>
    } else if burn.is_open {
      <button autofocus on.click={burn.restack()}>"Restack"</button>
    } else {
      <button class="primary" disabled={studio.stack.pots().is_empty()} on.click={light()}>
        <Icon name={icons.flame}/>"Fire the kiln"
      </button>
    }
  </div>
}
