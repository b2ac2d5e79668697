// A button for each job and one for the term, with the most stars that it has earned.
import ./art/stars { Stars }
import ./burn
import ./job_saves
import ./rules/jobs { jobs }
import ./studio

pub view JobList() {
  <nav aria-label="Firings">
    for i, job in jobs {
      <button
        class="plain"
        aria-label="{job.title}, {burn.stars_on_show(job)} of 3 stars"
        aria-current={if studio.round.is_of(job) { "page" } else { none }}
        data-tip={job.title}
        on.click={job_saves.turn_to(job)}
      >
        "{i + 1}"
        <small><Stars earned={burn.stars_on_show(job)}/></small>
      </button>
    }
    <button
      class="plain term"
      aria-label="The term, {burn.term_stars_on_show} of 3 stars"
      aria-current={if studio.round is :week(_) { "page" } else { none }}
      data-tip="A term at the studio"
      on.click={job_saves.turn_to(none)}
    >
      "Term"
      <small><Stars earned={burn.term_stars_on_show}/></small>
    </button>
  </nav>
}
