import ./art/pieces { Paints }
import ./kiln { KilnPicture }

view Page() {
  <div class="dark">
    <Paints/>
    <h1>"Stacking the Kiln"</h1>
    <main style.width="50rem"><KilnPicture/></main>
  </div>
}
