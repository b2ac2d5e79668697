import widgets/tooltips
import ./art/pieces { Paints }
import ./burn
import ./commands
import ./controls { FiringButtons, Tools }
import ./fired_kiln { FiredKiln }
import ./inspector { Inspector }
import ./kiln { KilnPicture }
import ./rack { Carried, Rack }
import ./studio

view Page() {
  <div class="studio dark" on.keydown={commands.press(event)}>
    <Paints/>
    <header>
      <h1>"Stacking the Kiln"</h1>
      if burn.firing is none { <Tools/> }
    </header>
    <main>
      <hgroup class="brief">
        <h2>{studio.job.title}</h2>
        <p>{studio.job.brief}</p>
      </hgroup>
      if burn.firing is some(firing) {
        <div class="stage"><FiredKiln firing={firing}/></div>
      } else {
        <div class="stage"><KilnPicture/></div>
        <div class="bench"><Rack/></div>
      }
      <div class="controls"><FiringButtons/></div>
      <div class="readout"><Inspector/></div>
    </main>
    <Carried/>
    <tooltips.Tooltips/>
  </div>
}
