// A button for each job, with the most stars that it has earned.
import ./art/stars { Stars }
import ./rules/jobs { jobs }
import ./studio

pub view JobList() {
  <nav aria-label="Firings">
    for i, job in jobs {
      <button
        class="plain"
        aria-label="{job.title}, {studio.best_of(job).stars} of 3 stars"
        aria-current={if job.name == studio.job.name { "page" } else { none }}
        data-tip={job.title}
        on.click={studio.open(job)}
      >
        "{i + 1}"
        <small><Stars earned={studio.best_of(job).stars}/></small>
      </button>
    }
  </nav>
}
