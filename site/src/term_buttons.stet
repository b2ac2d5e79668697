// The buttons that are about the whole term, and not this week's kiln.
import widgets/dialog
import ./burn
import ./calendar { ComingWeeks, PastWeeks }
import ./commands
import ./leaflet { Leaflet }
import ./rules/pots { last_week }
import ./term_saves

// Another tab may move the term on while the question is open, and the answer wasn't about that.
action ask_to_restart() {
  skip if running

  asked_at = term_saves.bookmark
  if not term_saves.term.is_over() {
    is_sure = await dialog.confirm(
      "Restart the term?",
      detail: "You'll be back at week 1, and this term won't count. Your best is kept.",
      accept: "Restart",
      decline: "Keep playing",
      is_destructive: true,
    )
    if not is_sure { return }
  }

  commands.drop_everything()
  term_saves.restart(asked_at)
  Window.scroll_to("top")
}

pub view TermButtons() {
  <div class="term-buttons">
    if burn.firing is none and term_saves.term.week() < last_week {
      <Opener title="Coming weeks"><ComingWeeks term={term_saves.term}/></Opener>
    }
    if burn.firing is none and not term_saves.term.accounts.is_empty() {
      <Opener title="Past weeks"><PastWeeks term={term_saves.term}/></Opener>
    }
    if term_saves.term.is_over() and burn.is_open {
      <button class="primary" on.click={ask_to_restart()}>"Start a new term"</button>
    } else {
      <button class="small ghost" aria-label="Restart the term" on.click={ask_to_restart()}>
        "Restart"
      </button>
    }
  </div>
}

view Opener(title: Str, children: view()) {
  var is_open = false

  <button class="small" on.click={@is_open = true}>{title}</button>
  if @is_open {
    <Leaflet title={title} style.--width="34rem" on.close={@is_open = false}>children()</Leaflet>
  }
}
