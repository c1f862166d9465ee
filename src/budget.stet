// A search counts its steps and not the time, so that the same input always gets the same answer.

pub type Budget { steps_left: Int }
pub data OutOfSteps {}

pub fn Budget.new(steps: Size) -> Budget { Budget { steps_left: steps } }

pub fn Budget.spend(edit self, steps: Size) {
  if steps > @steps_left { fail OutOfSteps {} }
  @steps_left -= steps
}
