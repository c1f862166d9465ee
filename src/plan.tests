import random
import ./job { Mass }
import ./planner { plan, random_small_job }

test "a plan turns as a whole to start at any hole, or stays if a tube would be blocked" {
  holes = each(2, 6, 8, 12, 15, 30)
  var rng = random.new(holes), turned_count = 0
  for _ in 0..100 {
    before = plan(random_small_job(holes, edit rng), 10_000, Mass.of(rng.below(3))) catch _ {
      continue
    }

    // Steps the tubes on a hole at a time, all the way round.
    var slots = copy before.layout.slots
    for _ in 0..holes {
      slots.insert(0, slots.remove(holes - 1))
      wanted = slots.find(:sample(0)) else panic("there is a sample")
      after = before.starting_at(wanted)
      clashes =
        List.filled_by(holes, at => before.layout.job.is_blocked[at] and slots[at] != :empty)
      if clashes.find(true) is some(obstacle) {
        expect after == Plan { ..before, blocked_turn: BlockedTurn { wanted, obstacle } }
        continue
      }

      expect after.blocked_turn is none
      expect after.layout.slots == slots and after.layout.buffers == before.layout.buffers
      expect after.layout.job == before.layout.job and after.setback == before.setback
      expect combine(holes, after.figures) == after.layout.masses
      if slots == before.layout.slots { expect after == before } else { turned_count += 1 }
    }
  }

  expect turned_count >= 20
}
