// The plan that's being worked on, and all that follows from it.
import ./rules/day { Day }
import ./rules/examples { example_plan }
import ./rules/problems { problems_in }

pub live plan = example_plan()
pub live day = Day(@plan)
pub live problems = problems_in(@day)
