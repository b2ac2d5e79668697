// A puzzle of one firing, which can be tried again and again.
import ./plan { Plan }
import ./stack { Stack }
import ./work { Work }

// `goals` has the points that each star takes, and `example` is the technician's plan, which earns
// them all.
pub data Job {
  key name: Text,
  title: Text,
  brief: Text,
  work: Work,
  goals: List<Int>,
  example: Plan,
}

pub fn Job.example_stack(self) -> Stack {
  @work.stack_from(@example) else panic("the example can't stand")
}
