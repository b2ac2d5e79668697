// The box that the rack scrolls in. Each edge that hides some of it has a button that says so.
import icons { Icon }
import page { Rect }
import ./art/arrows { arrow_for }
import ./near_kiln { NearKilnButton }
import ./rack { Rack }
import ./rules/aiming { Direction }

// A press scrolls by this much of the box, so that every lot shows whole on the way.
const stride = 0.6

// Sizes are fractional, so a scroll may stop this many pixels short of the end.
const slack = 1.0

const box_selector = "#bench"
const rack_selector = "#bench > .rack"

pub view Bench() {
  var signs = List<Direction>()

  // In a very low window, it's the page that has to scroll.
  var is_below_window = false

  fn measure() {
    (box, rack) = boxes() else return
    @is_below_window = below_window(box, rack) > slack
    @signs = Direction.all.filter(direction => {
      overhang(box, rack, direction) > slack or (direction == :down and @is_below_window)
    })
  }

  task watch_box { await page.watch_rect(box_selector, _ => measure()) }
  task watch_rack { await page.watch_rect(rack_selector, _ => measure()) }

  task watch_window {
    loop {
      await Window.wait_for(["resize"])
      measure()
    }
  }

  <div class="surround" class.is-below-window={@is_below_window}>
    <div id="bench" class="bench"><Rack/></div>
    for direction in @signs {
      <div class="more {direction.name}">
        <NearKilnButton
          class="small"
          aria-label="More of the rack, further {direction.name}"
          on.choose={scroll(direction)}
        >
          "More" <Icon name={arrow_for(direction)}/>
        </NearKilnButton>
      </div>
    }
  </div>
}

fn boxes() -> (Rect, Rect)? { (try page.rect(box_selector), try page.rect(rack_selector)) }

// The pixels of the rack that are out of sight in a direction.
fn overhang(box: Rect, rack: Rect, direction: Direction) -> F64 {
  match direction {
    :left => box.x - rack.x
    :right => rack.x + rack.width - (box.x + box.width)
    :up => box.y - rack.y
    :down => bottom_of(rack) - bottom_of(box)
  }
}

// The pixels that the box would show, if the window didn't end first.
fn below_window(box: Rect, rack: Rect) -> F64 {
  min(bottom_of(box), bottom_of(rack)) - F64(Window.size().1)
}

fn bottom_of(rect: Rect) -> F64 { rect.y + rect.height }

fn scroll(direction: Direction) {
  (box, rack) = boxes() else return
  if direction == :down and below_window(box, rack) > slack {
    whole = page.rect("html") else return
    return Window.scroll("html", 0, in_pixels(below_window(box, rack) - whole.y))
  }

  left = overhang(box, rack, :left) + F64(direction.across) * stride * box.width
  top = overhang(box, rack, :up) - F64(direction.upward) * stride * box.height
  Window.scroll("bench", in_pixels(left), in_pixels(top))
}

fn in_pixels(length: F64) -> Int {
  length.round().to_int() else panic("a box has a finite size")
}
