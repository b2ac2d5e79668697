// The rules, each with a small picture.
import icons { Icon }
import widgets/shortcuts
import ./art/contacts { Warnings }
import ./art/gauges { CrowdingLabels, HeatBadges }
import ./art/heat_map { HeatMap }
import ./art/pieces { PartArt }
import ./art/scale { at_base }
import ./commands
import ./leaflet { Leaflet }
import ./rules/heat { damper_gain, damper_loss, roomy_percent }
import ./rules/kilns { Damper }
import ./rules/moves { arrange }
import ./rules/parts { Part, Position }
import ./rules/pots { Glaze, Pot, Shape }
import ./rules/stack { Stack }
import ./rules/term { goals, promise_cost, unfairness_cost }

pub view Help() {
  var is_open = false

  <button
    class="ghost icon"
    aria-label="How to play"
    data-tip="How to play"
    on.click={@is_open = true}
  >
    <Icon name={icons.circle_question_mark}/>
  </button>
  if @is_open {
    <Leaflet title="How to stack a kiln" on.close={@is_open = false}>
      <p>
        "There's more work waiting than the kiln can hold. Each pot that comes out well earns its "
        "points, and a job's third star also needs a firing with nothing spoiled."
      </p>
      <Rules/>
      <TermRules/>
      <details>
        <summary>"Keys"</summary>
        <p>
          "Tab to the rack. Enter picks a piece up, the arrows move it, and Enter puts it down. "
          "Tab to the plate over the kiln's door, and the arrows read the heat of any square. "
          "The damper is next, and Enter or Space moves it."
        </p>
        <shortcuts.Sheet commands={commands.commands}/>
      </details>
    </Leaflet>
  }
}

view Rules() {
  live mug_and_cup = [pot(0, :honey, :mug, 2, 0), pot(1, :plum, :cup, 8, 0)]

  <div class="rules">
    <Rule
      title="Give glaze room"
      shows_heat={true}
      pieces={[pot(0, :plum, :cup, 3, 0), pot(1, :oxblood, :mug, 5, 0), pot(2, :plum, :cup, 9, 0)]}
    >
      "A glazed pot fuses to anything that it touches, even at a corner, apart from the floor or "
      "a shelf at its foot. One clear square all round is always enough. A pot that will fuse "
      "wears a cross, whatever its heat."
    </Rule>
    <Rule
      title="Nest bare bowls"
      pieces={[
        pot(0, none, :soup_bowl, 3, 0), pot(1, none, :soup_bowl, 3, 1),
        pot(2, none, :rice_bowl, 4, 2), pot(3, none, :mug, 8, 0),
      ]}
    >
      "Bare pots can touch each other. Drop a bare bowl into one that's as wide or wider, and it "
      "adds only one unit of height."
    </Rule>
    <Rule
      title="Match the heat"
      shows_heat={true}
      pieces={[
        pot(0, :plum, :bud_vase, 2, 0), pot(1, :oxblood, :mug, 5, 0), pot(2, :honey, :cup, 9, 0),
      ]}
    >
      "A pot gets the heat of the square under its badge. A tick means that it's safe, and will "
      "come out glossy or sound. A snowflake will be underdone, and a flame overfired."
    </Rule>
    <Rule
      title="Mind the crowding"
      shows_heat={true}
      pieces={[
        Part { id: 0, kind: :shelf(8), left: 3, bottom: 1 },
        pot(1, none, :rice_bowl, 3, 2),
        pot(2, none, :rice_bowl, 6, 2),
      ]}
    >
      "Drag a shelf to any height, and its posts grow to fit. Once pots cover over "
      "{roomy_percent}% of a shelf or the floor, each further 1% cools all above it by 1°."
    </Rule>
    <Rule title="Too hot low down, or cold on top?" shows_heat={true} pieces={@mug_and_cup}>
      "With the damper open, a kiln runs hot at the floor and cold under the roof. Here the honey "
      "mug would be overfired, and cups on a high shelf can stay a few degrees short."
    </Rule>
    <Rule title="Close the damper" shows_heat={true} pieces={@mug_and_cup} damper={:closed}>
      "That evens out the heat. Every square loses {damper_loss}°, and gains {damper_gain}° for each "
      "unit that it's up, so the low rows are cooler and the high ones warmer. Its button is above "
      "the kiln's door."
    </Rule>
  </div>
}

view TermRules() {
  <section class="term-rules">
    <h2>"A term at the studio"</h2>
    <p>
      "A term is four weekly firings. Each week's arrivals join whatever is still waiting. Lighting "
      "the kiln is final, so there's no restacking, but you can restart the term."
    </p>
    <h3>"What becomes of a pot"</h3>
    <p>
      "A glossy or sound pot earns its points and goes home. But a bare pot that's to be glazed, "
      "marked with an arrow, earns its bare points and is back next week in its glaze, to earn "
      "again. An underdone pot returns to the rack. A fused or overfired one is lost."
    </p>
    <h3>"Promises"</h3>
    <p>
      "A pot that's due in some week costs {promise_cost} points, once, if it isn't home after that "
      "week's firing, even if it's lost. It can still earn its points later."
    </p>
    <h3>"A fair turn"</h3>
    <p>
      "A member is passed over if they had work waiting or in the kiln, and none of it came out "
      "glossy or sound. That costs {unfairness_cost} points if they were passed over the week before "
      "too. The names of those who were passed over last week are pink on the rack."
    </p>
    <h3>"The score"</h3>
    <p>
      "The total is points less costs. Stars come at the term's end, for {goals[0]}, {goals[1]} and "
      "{goals[2]}, and the third also needs no pot lost all term. Work that's left over costs "
      "nothing more."
    </p>
  </section>
}

fn pot(id: Int, glaze: Glaze?, shape: Shape, left: Position, bottom: Position) -> Part {
  Part { id, kind: :pot(Pot { maker: "", shape, glaze }), left, bottom }
}

// The picture is a corner of a real stack, so its marks come from the same rules as the game's.
view Rule(
  title: Str,
  pieces: [Part],
  shows_heat: Bool = false,
  damper: Damper = :open,
  children: view(),
) {
  live stack: Stack = arrange(:small, pieces, damper) catch _ { panic("the picture can't stand") }

  <section>
    <svg viewBox="15 -46 100 46" aria-hidden="true">
      if shows_heat { <HeatMap stack={@stack}/> }
      for i, part in @stack.parts.sorted_by(part => -part.bottom) key i {
        <g transform={at_base(part)}><PartArt part={part}/></g>
      }
      <Warnings stack={@stack}/>
      if shows_heat {
        <HeatBadges stack={@stack}/>
        <CrowdingLabels stack={@stack}/>
      }
    </svg>
    <h3>{title}</h3>
    <p>children()</p>
  </section>
}
