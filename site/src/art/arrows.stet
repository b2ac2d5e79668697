// The icon for each direction.
import icons
import ../rules/aiming { Direction }

pub table arrow_for(direction: Direction) -> icons.Drawing {
  :left  => icons.arrow_left
  :up    => icons.arrow_up
  :down  => icons.arrow_down
  :right => icons.arrow_right
}
