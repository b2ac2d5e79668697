// A dialog that's only to be read, with a title and a button that closes it.
import icons { Icon }
import widgets/dialog

pub view Leaflet(title: Str, on.close, children: view(), ...dialog) {
  <dialog.Dialog class="leaflet" aria-label={title} on.close={on.close()} ...>
    <header>
      <h2>{title}</h2>
      <button class="ghost icon" aria-label="Close" on.click={on.close()}>
        <Icon name={icons.x}/>
      </button>
    </header>
    children()
  </dialog.Dialog>
}
