// Generated days in a small shop, in which people try anything in any order. Each call has to end
// as it does in the plain shop, and the board has to agree with the rack afterward.
import random
import tasks
import server/scenarios
import ../share/roles { Role }
import ./drawn_deeds { any_deed, turns_in_a_day, valid_turn }
import ./main { play }
import ./plain_shop { Deed }
import ./workday { open_shop }

with scenarios

test "whatever anyone tries in a day, the server agrees with the plain shop" (
  turns: List<(Role, Deed)>,
) {
  set_time_limit(5m)
  play(() => {
    var day = open_shop()
    for (role, deed) in turns {
      // Someone who may not do it asks the manager to.
      if day.take_turn(role, deed) is :forbidden { _ = day.take_turn(:manager, deed) }
    }
  })
}

// Most generated deeds are refused, so those days don't get far. These mostly do what can be done.
test "through a long, busy day, the server agrees with the plain shop" (seed: u32) {
  set_time_limit(5m)
  play(() => {
    var day = open_shop(), rng = random.new(seed)
    for _ in 0..turns_in_a_day {
      (role, deed) = valid_turn(edit rng, day.plain)
      expect day.take_turn(role, deed) is :done
      if rng.below(2) == 0 {
        _ = day.take_turn(Role.all[rng.below(3)], any_deed(edit rng))
      }
    }
  })
}

// Each of the three deeds would work by itself, and all are sent from pages that show the same
// shop.
test "what several people do at once is as if those who succeeded had taken turns" (seed: u32) {
  set_time_limit(5m)
  play(() => {
    var day = open_shop(), rng = random.new(seed)
    for _ in 0..12 {
      turns = List.filled_by(3, _ => valid_turn(edit rng, day.plain))
      outcomes =
        simulate(only: [], () => tasks.map(turns, ((role, deed)) => day.outcome_of(role, deed)))
      expect outcomes.has(:done) and not outcomes.has(:forbidden)
      day.settle_race(turns, outcomes)
    }
  })
}

test "a new job isn't mistaken for a repeat with the same order that was entered just after it" {
  play(() => {
    var day = open_shop()
    turns: List<(Role, Deed)> = [
      (:manager, :job(1_003, :repeat(1))),
      (:manager, :enter(1, :one(:fine), true)),
      (:manager, :screen(3, :mark(:coat))),
    ]
    for (role, deed) in turns.reversed() { day.send(role, deed) }
    day.settle_race(turns, [:done, :done, :done])
    expect day.plain.jobs[4..].map(job => job.original) == [1_005, 1_003]
  })
}
