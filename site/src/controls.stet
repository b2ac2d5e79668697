// The buttons that act on the whole kiln.
import icons { Icon }
import ./art/stars { Stars }
import ./burn
import ./commands
import ./history
import ./job_saves
import ./leaflet { Leaflet }
import ./reckoning { Reckoning }
import ./rules/stack { Stack }
import ./studio
import ./term_words

pub view Tools() {
  fn empty_kiln() {
    commands.drop_everything()
    history.change_to(Stack.empty(studio.job.kiln, studio.stack.damper))
  }

  <div class="tools" role="group" aria-label="Tools">
    <button
      class="ghost icon"
      aria-label="Undo"
      data-tip="Undo"
      disabled={not history.can_undo}
      on.click={commands.run(:undo)}
    >
      <Icon name={icons.undo_2}/>
    </button>
    <button
      class="ghost icon"
      aria-label="Redo"
      data-tip="Redo"
      disabled={not history.can_redo}
      on.click={commands.run(:redo)}
    >
      <Icon name={icons.redo_2}/>
    </button>
    <button
      class="ghost icon"
      aria-label="Empty the kiln"
      data-tip="Empty the kiln"
      disabled={studio.stack.parts.is_empty()}
      on.click={empty_kiln()}
    >
      <Icon name={icons.trash_2}/>
    </button>
    <button
      class="ghost icon"
      aria-label="Show the heat"
      data-tip="Show the heat"
      aria-pressed={commands.shows_heat}
      on.click={commands.run(:toggle_heat)}
    >
      <Icon name={icons.thermometer}/>
    </button>
  </div>
}

pub view FiringButtons() {
  fn light() {
    commands.drop_everything()
    burn.light()
    Window.scroll_to("top")
  }

  if burn.is_open and burn.firing?.occasion is some(:job(_, _)) {
    <button class="link" on.click={burn.light_example()}>
      "See how the technician would stack it"
    </button>
  }
  <div class="buttons">
    if burn.is_heating {
      <button autofocus on.click={burn.open()}>"Skip the wait"</button>
    } else if burn.is_open {
      <WhatNext/>
    } else {
      if studio.is_term { <Costs/> } else { <BringBack/> }
      <button class="primary" disabled={studio.stack.pots().is_empty()} on.click={light()}>
        <Icon name={icons.flame}/>"Fire the kiln"
      </button>
    }
  </div>
}

view BringBack() {
  fn bring_back() {
    commands.drop_everything()
    history.change_to(studio.kept?.stack else return)
  }

  if studio.kept is some(kept) {
    <button class="kept" disabled={kept.is_loaded_in(studio.stack)} on.click={bring_back()}>
      "Bring back my best "
      <small>"{kept.score.points} points " <Stars earned={kept.score.stars}/></small>
    </button>
  }
}

// The costs would give away how the pots come out, so they're hidden with the heat.
view Costs() {
  var is_open = false

  if commands.shows_heat and studio.term_if_fired?.accounts.last() is some(account) {
    <button class="costs" on.click={@is_open = true}>
      "See the costs "
      <small class.is-charged={account.costs() > 0}>
        if account.costs() > 0 {
          "{term_words.points(-account.costs())} if fired"
        } else {
          "none if fired"
        }
      </small>
    </button>
    if @is_open {
      <Leaflet title="If you fire now" style.--width="28rem" on.close={@is_open = false}>
        <Reckoning account={account}/>
      </Leaflet>
    }
  }
}

view WhatNext() {
  firing = burn.firing else return

  match firing.occasion {
    :job(_, earned) => {
      <button autofocus on.click={burn.back_to_stacking()}>"Restack"</button>
      if earned.stars > 0 and studio.next_job is some(job) {
        <button class="primary" on.click={job_saves.turn_to(job)}>
          "Next firing" <Icon name={icons.arrow_right}/>
        </button>
      }
    }
    :example(_) => <button autofocus on.click={burn.back_to_stacking()}>"Back to my stack"</button>
    :week(term) => if not term.is_over() {
      <button class="primary" autofocus on.click={burn.back_to_stacking()}>
        "On to week {term.week()}" <Icon name={icons.arrow_right}/>
      </button>
    }
  }
}
