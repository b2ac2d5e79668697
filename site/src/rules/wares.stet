// A pot's way through a term.
import ./firing { Outcome }
import ./pots { Pot, Week }

// A pot that's waiting is on the rack or in the kiln, once its week has come.
pub type Whereabouts = waiting | home | lost

pub data Ware { pot: Pot, arrives: Week, whereabouts: Whereabouts = :waiting }

pub fn Ware.is_waiting_in(self, week: Int) -> Bool {
  claim result == (@whereabouts is :waiting and week >= @arrives)

  @arrives <= week and @whereabouts == :waiting
}

// What a firing does with a pot.
pub type Fate = goes_home | is_glazed | returns | is_lost

pub fn fate_of(pot: Pot, outcome: Outcome) -> Fate {
  match outcome {
    :glossy | :sound => if pot.glaze_to_come is none { :goes_home } else { :is_glazed }
    :underdone => :returns
    :fused | :overfired => :is_lost
  }
}

// There's no outcome for a pot that wasn't in the kiln.
pub fn Ware.after(self, outcome: Outcome?) -> Ware {
  claim result == match outcome {
    none | some(:underdone) => self
    some(:fused) | some(:overfired) => Ware { ..self, whereabouts: :lost }
    some(:glossy) | some(:sound) => if @pot.glaze_to_come is some(glaze) {
      Ware { ..self, pot: Pot { ..@pot, glaze, glaze_to_come: none } }
    } else {
      Ware { ..self, whereabouts: :home }
    }
  }

  fired = outcome else return self
  match fate_of(@pot, fired) {
    :goes_home => Ware { ..self, whereabouts: :home }
    :is_glazed => Ware {
      ..self,
      pot: Pot { ..@pot, glaze: @pot.glaze_to_come, glaze_to_come: none },
    }
    :returns => self
    :is_lost => Ware { ..self, whereabouts: :lost }
  }
}
