// A search counts its steps and not the time, so that the same input always gets the same answer.

pub type Budget { steps_left: Int }
pub data OutOfSteps {}

pub fn Budget.new(steps: Size) -> Budget {
  claim result.steps_left == steps

  Budget { steps_left: steps }
}

pub fn Budget.spend(edit self, steps: Size) {
  claim fails == (steps > old @steps_left)
  claim if succeeds { @steps_left == old @steps_left - steps }

  if steps > @steps_left { fail OutOfSteps {} }
  @steps_left -= steps
}
