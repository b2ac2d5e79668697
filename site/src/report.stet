// What came of a firing: the score, the cones and each pot, and in a term the costs too.
import ./art/cone_pack { ConePack }
import ./art/pieces { PartArt }
import ./art/scale { unit }
import ./art/stars { Stars }
import ./burn { Firing }
import ./reckoning { Reckoning }
import ./rules/cones { Pack, packs }
import ./rules/firing { Fired }
import ./rules/score { score, worth }
import ./rules/stack { Stack }
import ./rules/wares { fate_of }
import ./rules/zones { zone_of }
import ./studio
import ./tally { Tally }
import ./term_buttons { TermButtons }
import ./term_saves
import ./term_words
import ./words

pub view Report(firing: Firing) {
  <section class="report" aria-label="The firing">
    <div class="verdict" role="status">
      if burn.is_open {
        <Verdict firing={firing}/>
      } else {
        <h2>"Firing…"</h2>
        <p>"Watch the cones. Each one slumps flat when it has had its heat."</p>
      }
    </div>
    if firing.round is :week(_) {
      term = term_saves.term
      if burn.is_open and term.is_over() { <Tally term={term}/> }
      <TermButtons/>
      if burn.is_open and term.accounts.last() is some(account) {
        <h3>"Week {account.week}"</h3>
        <Reckoning account={account}/>
        <Gallery results={firing.results}/>
      }
      <Cones stack={firing.stack}/>
    } else {
      <Cones stack={firing.stack}/>
      if burn.is_open { <Gallery results={firing.results}/> }
    }
  </section>
}

view Cones(stack: Stack) {
  <h3>"Test cones " <small>"10, 6 and 4, which fall at 1280°, 1220° and 1160°"</small></h3>
  <ul class="packs" tabindex="0" aria-label="Test cones">
    for pack in packs(stack) { <PackCard pack={burn.pack_so_far(pack)}/> }
  </ul>
}

view Gallery(results: [Fired]) {
  <h3>"The pots " <small>"Pick one to see why."</small></h3>
  <div class="gallery">
    for fired in results.sorted_by(fired => (fired.outcome.is_good, fired.pot.id))
        key fired.pot.id {
      <PotCard fired={fired}/>
    }
  </div>
}

view Verdict(firing: Firing) {
  match firing.round {
    :job(job) => {
      earned = score(firing.results, job.goals)
      <h2>{earned.points.with_noun("point", "points")} <Stars earned={earned.stars}/></h2>
      if firing.is_example {
        <p>"This is the technician's stack. Yours is as you left it."</p>
      } else {
        <p>{words.summary(earned, firing.results.size, job.goals)}</p>
      }
    }
    :week(_) => {
      term = term_saves.term
      <h2>
        "{term_words.points(term.total())}"
        if term.is_over() { <Stars earned={term.stars()}/> }
      </h2>
      <p>{term_words.summary(term)}</p>
      if term.is_over() and term_saves.best is some(best) {
        <p class="best">"Your best is {words.figure(best.points)}"</p>
      }
    }
  }
}

view PackCard(pack: Pack) {
  <li data-zone={zone_of(pack.heat).name}>
    <svg viewBox="-14 -11 28 11" aria-hidden="true"><ConePack heat={pack.heat}/></svg>
    <span>
      <span class="sr-only">"{pack.place}: "</span><b>"{pack.heat}° "</b>{zone_of(pack.heat).name}
    </span>
  </li>
}

view PotCard(fired: Fired) {
  live pot = fired.pot
  live ware = studio.term_pot(@pot)

  // A small pot is shown a little smaller than a large one, but not to scale.
  live side = max(@pot.width(), @pot.height()) * unit * 2 / 3 + 24

  <button
    class="plain"
    class.is-spoiled={not fired.outcome.is_good}
    aria-label="{words.name_of(@pot)}: {fired.outcome.name}"
    aria-description={@ware.map(ware => term_words.fate_report(ware, fired.outcome))}
    aria-pressed={burn.inspected == fired}
    on.click={burn.inspect(fired)}
  >
    <svg viewBox="{-@side / 2} {-@side} {@side} {@side}" aria-hidden="true">
      <PartArt part={@pot} outcome={fired.outcome}/>
    </svg>
    <span>
      if fired.outcome.is_good { "+{worth(@pot)}" } else { {fired.outcome.label} }
    </span>
    if @ware is some(ware) {
      <small>{ware.maker} " " <b>{term_words.fate_label(fate_of(ware, fired.outcome))}</b></small>
    }
  </button>
}
