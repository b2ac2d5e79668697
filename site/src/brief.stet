// What's asked of the player in a job, or how their term stands.
import ./studio
import ./term_buttons { TermButtons }
import ./term_words
import ./words

pub view Brief() {
  live best = studio.best_of(studio.job).points

  <hgroup class="brief">
    <h2>
      {studio.job.title}
      if @best > 0 { " " <small>"Your best is {@best}"</small> }
    </h2>
    <p>{studio.job.brief}</p>
  </hgroup>
}

pub view TermBrief() {
  <div class="brief">
    <div class="heading">
      <h2>{studio.job.title}</h2>
      <TermButtons/>
    </div>
    <p>
      {term_words.standing(studio.term)}
      if studio.best_term is some(best) {
        " " <small>"Your best is {words.figure(best.points)}"</small>
      }
    </p>
  </div>
}
