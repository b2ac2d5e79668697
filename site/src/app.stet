import widgets/dialog
import widgets/tooltips
import ./art/pieces { Paints }
import ./bench { Bench }
import ./brief { Brief, TermBrief }
import ./burn
import ./commands
import ./controls { FiringButtons, Tools }
import ./damper { DamperButton }
import ./fired_kiln { FiredKiln }
import ./help { Help }
import ./inspector { Inspector }
import ./job_list { JobList }
import ./kiln { KilnPicture }
import ./meter { Meter }
import ./near_kiln
import ./rack { Carried }
import ./report { Report }
import ./studio

view Page() {
  <div
    id="top"
    class="studio dark"
    on.keydown={commands.press(event)}
    on.pointermove={near_kiln.follow(event)}
    on.pointerup={near_kiln.lift(event, is_canceled: false)}
    on.pointercancel={near_kiln.lift(event, is_canceled: true)}
  >
    <Paints/>
    <header>
      <h1>"Stacking the Kiln"</h1>
      <JobList/>
      <div class="toolbar">
        if burn.firing is none { <Tools/> }
        <Help/>
      </div>
    </header>
    <main class.is-term={studio.round is :week(_)}>
      if burn.firing is some(firing) {
        <div class="stage"><FiredKiln firing={firing}/><DamperButton/></div>
        <div class="results"><Report firing={firing}/></div>
      } else {
        <div class="briefing">
          match studio.round {
            :job(job) => <Brief job={job}/>
            :week(_) => <TermBrief/>
          }
        </div>
        <div class="stage"><KilnPicture/><DamperButton/></div>
        <div class="waiting"><Bench/></div>
      }
      <div class="controls">
        if burn.firing is none { <Meter/> }
        <FiringButtons/>
      </div>
      <div class="readout"><Inspector/></div>
    </main>
    <Carried/>
    <dialog.ConfirmDialog/>
    <tooltips.Tooltips/>
  </div>
}
