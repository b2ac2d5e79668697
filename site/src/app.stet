import widgets/tooltips
import ./art/pieces { Paints }
import ./commands
import ./controls { Tools }
import ./inspector { Inspector }
import ./kiln { KilnPicture }
import ./rack { Carried, Rack }
import ./studio

view Page() {
  <div class="studio dark" on.keydown={commands.press(event)}>
    <Paints/>
    <header>
      <h1>"Stacking the Kiln"</h1>
      <Tools/>
    </header>
    <main>
      <hgroup class="brief">
        <h2>{studio.job.title}</h2>
        <p>{studio.job.brief}</p>
      </hgroup>
      <div class="stage"><KilnPicture/></div>
      <div class="bench"><Rack/></div>
      <div class="readout"><Inspector/></div>
    </main>
    <Carried/>
    <tooltips.Tooltips/>
  </div>
}
