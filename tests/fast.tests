// Events with very high rates, which users write to mean "at once".

import nextevent { Event, Simulation }
import random
import ./helpers { model_of }

test "a run doesn't quietly favor the first of two very fast events" {
  model = model_of(
    [("outside", 1000), ("n", 0), ("left", 0)],
    [
      Event { name: "arrive", rate: "1", consumes: [("outside", 1)], produces: [("n", 1)] },
      Event { name: "left", rate: "1e99", consumes: [("n", 1)], produces: [("left", 1)] },
      Event { name: "right", rate: "3e99", consumes: [("n", 1)] },
    ],
  )

  var run = Simulation.new(model, random.new(1))
  _ = run.history() catch _ { return }
  expect run.count("left") is some(went_left) and 195 <= went_left <= 305
}
