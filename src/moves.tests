import server/scenarios { kill, start }
import ../share/stages { Stage }
import ./jobs
import ./main { play }
import ./marks
import ./races { check_one_of_four_wins, race }
import ./screens
import ./shop {
  add_job, add_screens, as_manager, as_printer, as_worker, look_at, mark_steps, moving, refusal_of,
  summary, taking,
}
import ./small_shops { start_later }

with scenarios

test "a moved screen keeps its stage, no other changes, and its history names both jobs" {
  (stage, progress) = each((Stage.clean, "to_coat"), (Stage.coated, "to_expose"))
  play(() => {
    (manager, dana) = (as_manager(), as_worker())
    add_screens(manager, 1, 110, stage, count: 2)
    later = add_job(manager, "Later", 9, [110, 110])
    for ink in 0..2 { manager.send(taking(manager, ink + 1, later, ink)) }
    (rush, other) = (add_job(manager, "Rush", 8, [230, 110]), look_at(dana, 2))

    dana.send(moving(dana, 1, rush, ink: 1))
    expect summary(dana)
      == ["Rush short: missing, {progress} 1", "Later short: missing, {progress} 2"]
    expect look_at(dana, 2) == other
    line = dana.send(Server.screens.one(1)).history[0]
    expect (line.who, line.what) == ("dana", "Moved from Later to Rush · Navy")
  })
}

test "a screen isn't moved to a job with the same date or a later one, or within its own" {
  play(() => {
    manager = as_manager()
    add_screens(manager, 1, 110)
    (first, owner) = (add_job(manager, "A", 8, [110]), add_job(manager, "B", 8, [110, 110]))
    manager.send(taking(manager, 1, owner, ink: 1))
    for job in [first, owner, add_job(manager, "C", 8, [110]), add_job(manager, "D", 9, [110])] {
      expect refusal_of(manager, moving(manager, 1, job))
        == "Screen 1 is taken for B, which isn't a later job."
    }
  })
}

test "a move that doesn't suit the color or the screen is refused, with the reason" {
  play(() => {
    (manager, dana) = (as_manager(), as_worker())
    _ = start_later(manager)
    rush = add_job(manager, "Rush", 8, [110, 156])
    expect as_printer().send(moving(dana, 1, rush)) fails e and e.kind is :forbidden
    expect refusal_of(dana, moving(dana, 1, rush, ink: 1))
      == "Screen 1 is 110 mesh, and Navy needs 156."
    expect refusal_of(dana, moving(dana, 1, rush, ink: 2))
      == "That color is no longer part of Rush."

    add_screens(dana, 2, 110)
    expect refusal_of(dana, moving(dana, 2, rush)) == "Screen 2 isn't taken for a job."
    dana.send(taking(dana, 2, rush))
    expect refusal_of(dana, moving(dana, 1, rush)) == "White already has screen 2."
    mark_steps(dana, 2, [:put_back])
    mark_steps(dana, 1, [:expose])
    expect refusal_of(dana, moving(dana, 1, rush))
      == "Screen 1 has been exposed for Later, so it can't be moved."
    manager.send(Server.jobs.cancel(Seen.of(rush)))
    expect refusal_of(dana, moving(dana, 1, rush)) == "Rush has already been canceled."
  })
}

test "taking a screen never moves it, even from a later job" {
  play(() => {
    manager = as_manager()
    _ = start_later(manager)
    expect refusal_of(manager, taking(manager, 1, add_job(manager, "Rush", 8, [110])))
      == "Screen 1 has already been taken for Later."
  })
}

// The jobs have different dates, so only what each worker saw stops a second move.
test "of four workers who move one screen to different jobs at once, just one succeeds" {
  set_time_limit(2m)
  play(() => {
    manager = as_manager()
    _ = start_later(manager)
    wanted = [5, 4, 3, 2].map(day => add_job(manager, "Rush {day}", day, [110]))
    check_one_of_four_wins(
      manager,
      wanted,
      job => moving(manager, 1, job),
      name => "is taken for {name}",
    )
  })
}

test "if a screen is exposed just as it's moved, only one of the two happens" {
  play(() => {
    workers = [as_manager(), as_worker()]
    _ = start_later(workers[0])
    requests = [
      moving(workers[0], 1, add_job(workers[0], "Rush", 8, [110])),
      Server.marks.mark(Seen.of(look_at(workers[1], 1).version), :expose),
    ]
    replies = race(workers, requests)
    expect replies.count(reply => reply.status() == 200) == 1
    if replies[0].status() == 200 {
      expect summary(workers[0]) == ["Rush preparing: to_expose 1", "Later short: missing"]
    } else {
      expect summary(workers[0]) == ["Rush short: missing", "Later ready: ready 1"]
    }
  })
}

test "a move that's sent again after a crash is made once, and is kept" {
  set_time_limit(2m)
  play(() => {
    manager = as_manager()
    _ = start_later(manager)
    request = moving(manager, 1, add_job(manager, "Rush", 8, [110]))
    dana = as_worker().with_header("idempotency-key", "k1")
    _ = simulate(() => dana.post_call(request))
    dana.send(request)
    kill()
    start([])
    expect summary(manager) == ["Rush preparing: to_expose 1", "Later short: missing"]
    expect manager.send(Server.screens.one(1)).history.count(it => it.what.starts_with("Moved"))
      == 1
  })
}
