// The button on the kiln's shoulder, which moves the damper and says how it's set.
import ./art/masonry { picture_size }
import ./burn
import ./history
import ./near_kiln { NearKilnButton }
import ./studio

pub view DamperButton() {
  // The firing on show may be the technician's, or last week's.
  live stack = burn.firing?.stack else studio.stack
  live size = picture_size(@stack.kiln)

  // The hand is left alone, so that the inspector shows what this does to the pot in it.
  fn move_damper() {
    history.change_to(
      studio.stack.with_damper(if @stack.damper == :open { :closed } else { :open })
    )
  }

  <div class="over-kiln" style.--wide={@size.0} style.--tall={@size.1}>
    <NearKilnButton
      class="damper plain"
      class.is-closed={@stack.damper == :closed}
      disabled={burn.firing is not none}
      on.choose={move_damper()}
    >
      <svg viewBox="-8 -11 16 22" aria-hidden="true">
        <path class="flue" d="M-7-10v20M7-10v20"/>
        <path class="flap" d="M-5 0H5"/>
        <circle r="2"/>
      </svg>
      <span>"Damper " <b>{@stack.damper.name}</b></span>
    </NearKilnButton>
  </div>
}
