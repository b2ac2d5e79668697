// All that a player chooses for one firing, which is all that's saved of a stack.
import json { Json }
import ./kilns { Damper }
import ./parts { Position }
import ./stack { Stack }

// A piece's id, left and bottom.
pub type Placement = (Int, Position, Position)

pub data Plan { placements: List<Placement>, damper: Damper }

pub fn with_damper_open(placements: [Placement]) -> Plan { Plan { placements, damper: :open } }

pub const empty_plan = Plan { placements: [], damper: :open }

pub fn plan_of(stack: Stack) -> Plan {
  placements = stack.pieces().map(piece => (piece.id, piece.left, piece.bottom))
  Plan { placements, damper: stack.damper }
}

// Dampers came later than the saves, so each save has them apart from the placements. A plan from
// before then has none, and was fired as if it were open.
pub fn saved_plan(placements: [Placement], damper: Damper?) -> Plan {
  claim result.placements == placements
  claim result.damper == if damper is some(saved) { saved } else { Damper.open }

  Plan { placements, damper: damper else :open }
}

// A plan for each of some jobs, by their names.
pub type JobPlans {
  placements: Map<Text, List<Placement>> = Map(),
  dampers: Map<Text, Damper> = Map(),
}

pub JobPlans is Json {
  placements as "plans"
  omits_defaults = true
}

pub fn JobPlans.new() -> JobPlans { JobPlans {} }

pub fn JobPlans.has(self, name: Str) -> Bool {
  claim result == (@placements.get(name) is not none)

  @placements.has(name)
}

// A job that has none yet starts empty.
pub fn JobPlans.get(self, name: Str) -> Plan {
  claim result.placements == (@placements.get(name) else [])
  claim result.damper == (@dampers.get(name) else :open)

  saved_plan(@placements.get(name) else [], @dampers.get(name))
}

pub fn JobPlans.set(edit self, name: Str, plan: Plan) {
  claim @has(name) and @get(name) == plan
  claim every other: Text { other == name or @is_same_for(other, old self) }

  @placements[name] = plan.placements
  @dampers[name] = plan.damper
}

pub spec fn JobPlans.is_same_for(self, name: Str, other: JobPlans) -> Bool {
  @placements.get(name) == other.placements.get(name)
    and @dampers.get(name) == other.dampers.get(name)
}
