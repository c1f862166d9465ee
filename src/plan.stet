// What the planner answers with: a layout, its figures, and the reason for any dummies or buffer.
import ./figures { Figure, add_up_to, combine }
import ./job { Job }
import ./layout { Layout, verify }
import ./search { Cost }

// Why the samples weren't placed as weighed at once: every such layout was ruled out, or a search
// without dummies ran out of steps. If they were, the plan has no setback.
pub type Setback = ruled_out | stopped_early

// Bringing the first sample to the hole `wanted` would have put a tube in the hole `obstacle`.
pub data BlockedTurn { wanted: Size, obstacle: Size }

pub type Plan {
  pub readonly layout: Layout,
  pub readonly figures: List<Figure>,
  pub readonly setback: Setback?,
  pub readonly blocked_turn: BlockedTurn? = none,
}
  // The figures are the tubes, hole by hole. Each figure cancels out by its symmetry, so this shows
  // that the tubes balance without relying on any polynomial.
  claim add_up_to(@figures, @layout.masses)

// The plan for a layout that a search proposed. A flaw in it would be a bug in that search.
pub fn Plan.verified(job: Job, figures: [Figure], buffers: [Int]) -> Plan {
  claim result.layout.job == job and result.layout.buffers == buffers
  claim result.figures == figures and result.setback is none

  layout = verify(job, combine(job.holes(), figures), buffers) catch flaw {
    panic("a search proposed a layout with this flaw: {flaw}")
  }

  Plan { layout, figures, setback: none }
}

pub fn Plan.with_setback(self, setback: Setback) -> Plan { Plan { ..self, setback } }

pub fn Plan.widened(self, job: Job) -> Plan { Plan { ..self, layout: @layout.widened(job) } }

pub fn Plan.cost(self) -> Cost {
  Cost { dummies: @layout.dummy_count(), buffer: @layout.buffers.sum() }
}

// Turns the plan clockwise until the first sample is in `hole`, or else records the blocked hole
// that's in the way.
pub fn Plan.starting_at(self, hole: Size) -> Plan {
  require hole < @layout.slots.size
  spec holes = @layout.slots.size
  claim result.layout.job == @layout.job and result.setback == @setback

  // Every tube moves on as far as it takes to bring the first sample to the hole, with its mass and
  // its buffer. If that would put one in a blocked hole, nothing moves, and the plan says so.
  claim result.layout.buffers == @layout.buffers
  claim every start, first in @layout.slots {
    if first == :sample(0) {
      distance = if hole >= start { hole - start } else { holes - start + hole }
      if layout.would_block(@layout, distance) {
        result.layout == @layout
          and result.figures == @figures
          and result.blocked_turn?.wanted == hole
      } else {
        layout.is_turned(@layout, distance, result.layout)
          and result.layout.slots[hole] == first
          and result.blocked_turn is none
      }
    }
  }

  turn = @layout.turn_to(hole)
  if @layout.obstacle(turn) is some(obstacle) {
    return Plan { ..self, blocked_turn: BlockedTurn { wanted: hole, obstacle } }
  }

  turned = @layout.turned(turn)
  moved = figures.turned(@layout.slots.size, @figures, turn)

  // Each hole gets its figures and its mass from the same hole further back.
  proof figures.still_add_up(@figures, @layout.masses, moved, turned.masses, turn)
  Plan { layout: turned, figures: moved, setback: @setback }
}
