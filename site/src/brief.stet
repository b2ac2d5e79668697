// What's asked of the player in a job, or how their term stands.
import ./studio
import ./term_buttons { TermButtons }
import ./term_words

pub view Brief() {
  live best: Int? = if studio.is_term {
    studio.best_term?.points
  } else {
    points = studio.best_of(studio.job).points
    if points > 0 { points } else { none }
  }

  <hgroup class="brief">
    <h2>
      {studio.job.title}
      if @best is some(best) { " " <small>"Your best is {term_words.figure(best)}"</small> }
    </h2>
    <p>
      if studio.is_term { {term_words.standing(studio.term)} } else { {studio.job.brief} }
    </p>
  </hgroup>
  if studio.is_term { <TermButtons/> }
}
