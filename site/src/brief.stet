// What's asked of the player in a job, or how their term stands.
import ./job_saves
import ./rules/job { Job }
import ./rules/pots { last_week }
import ./term_buttons { TermButtons }
import ./term_saves
import ./term_words
import ./words

pub view Brief(job: Job) {
  live best = job_saves.best_of(job).points

  <hgroup class="brief">
    <h2>
      {job.title}
      if @best > 0 { " " <small>"Your best is {@best}"</small> }
    </h2>
    <p>{job.brief}</p>
  </hgroup>
}

pub view TermBrief() {
  <div class="brief">
    <div class="heading">
      <h2>"Week {term_saves.term.week()} of {last_week}"</h2>
      <TermButtons/>
    </div>
    <p>
      {term_words.standing(term_saves.term)}
      if term_saves.best is some(best) {
        " " <small>"Your best is {words.figure(best.points)}"</small>
      }
    </p>
  </div>
}
