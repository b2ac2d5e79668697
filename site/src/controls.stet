// The buttons that act on the whole kiln.
import icons { Icon }
import ./art/stars { Stars }
import ./burn
import ./commands
import ./history
import ./job_saves
import ./leaflet { Leaflet }
import ./reckoning { Reckoning }
import ./rules/job { Job }
import ./rules/jobs { job_after }
import ./rules/score { score }
import ./rules/stack { Stack }
import ./studio
import ./term_saves
import ./term_words

pub view Tools() {
  fn empty_kiln() {
    commands.drop_everything()
    history.change_to(Stack.empty(studio.work.kiln, studio.stack.damper))
  }

  <div class="tools" role="group" aria-label="Tools">
    <button
      class="ghost icon"
      aria-label="Undo"
      data-tip="Undo"
      disabled={not history.can_undo}
      on.click={commands.run(:undo)}
    >
      <Icon name={icons.undo_2}/>
    </button>
    <button
      class="ghost icon"
      aria-label="Redo"
      data-tip="Redo"
      disabled={not history.can_redo}
      on.click={commands.run(:redo)}
    >
      <Icon name={icons.redo_2}/>
    </button>
    <button
      class="ghost icon"
      aria-label="Empty the kiln"
      data-tip="Empty the kiln"
      disabled={studio.stack.parts.is_empty()}
      on.click={empty_kiln()}
    >
      <Icon name={icons.trash_2}/>
    </button>
    <button
      class="ghost icon"
      aria-label="Show the heat"
      data-tip="Show the heat"
      aria-pressed={commands.shows_heat}
      on.click={commands.run(:toggle_heat)}
    >
      <Icon name={icons.thermometer}/>
    </button>
  </div>
}

pub view FiringButtons() {
  fn light() {
    commands.drop_everything()
    burn.light()
    Window.scroll_to("top")
  }

  if burn.is_open and studio.round is :job(job) and burn.firing?.is_example == false {
    <button class="link" on.click={burn.light_example(job)}>
      "See how the technician would stack it"
    </button>
  }
  <div class="buttons">
    if burn.is_heating {
      <button autofocus on.click={burn.open()}>"Skip the wait"</button>
    } else if burn.is_open {
      <WhatNext/>
    } else {
      match studio.round {
        :job(job) => <BringBack job={job}/>
        :week(_) => <Costs/>
      }
      <button class="primary" disabled={studio.stack.pots().is_empty()} on.click={light()}>
        <Icon name={icons.flame}/>"Fire the kiln"
      </button>
    }
  </div>
}

view BringBack(job: Job) {
  live kept = job_saves.kept_for(job)

  fn bring_back() {
    commands.drop_everything()
    history.change_to(@kept?.stack else return)
  }

  if @kept is some(kept) {
    <button class="kept" disabled={kept.is_loaded_in(studio.stack)} on.click={bring_back()}>
      "Bring back my best "
      <small>"{kept.score.points} points " <Stars earned={kept.score.stars}/></small>
    </button>
  }
}

// The costs would give away how the pots come out, so they're hidden with the heat.
view Costs() {
  var is_open = false

  if commands.shows_heat and studio.term_if_fired?.accounts.last() is some(account) {
    <button class="costs" on.click={@is_open = true}>
      "See the costs "
      <small class.is-charged={account.costs() > 0}>
        if account.costs() > 0 {
          "{term_words.points(-account.costs())} if fired"
        } else {
          "none if fired"
        }
      </small>
    </button>
    if @is_open {
      <Leaflet title="If you fire now" style.--width="28rem" on.close={@is_open = false}>
        <Reckoning account={account}/>
      </Leaflet>
    }
  }
}

view WhatNext() {
  firing = burn.firing else return

  match firing.round {
    :job(_) if firing.is_example => {
      <button autofocus on.click={burn.back_to_stacking()}>"Back to my stack"</button>
    }
    :job(job) => {
      <button autofocus on.click={burn.back_to_stacking()}>"Restack"</button>
      if score(firing.results, job.goals).stars > 0 and job_after(job) is some(next) {
        <button class="primary" on.click={job_saves.turn_to(next)}>
          "Next firing" <Icon name={icons.arrow_right}/>
        </button>
      }
    }
    :week(_) => if not term_saves.term.is_over() {
      <button class="primary" autofocus on.click={burn.back_to_stacking()}>
        "On to week {term_saves.term.week()}" <Icon name={icons.arrow_right}/>
      </button>
    }
  }
}
