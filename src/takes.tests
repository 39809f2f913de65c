import server/scenarios { kill, start }
import ./main { play }
import ./races { check_one_of_four_wins, race }
import ./shop {
  add_job, add_screens, as_manager, as_printer, as_worker, look_at, mark_steps, prepare, refusal_of,
  taking,
}

with scenarios

test "of four workers who take one screen for different jobs at once, just one succeeds" {
  set_time_limit(2m)
  play(() => {
    manager = as_manager()
    add_screens(manager, 1, 110)
    wanted = ["A", "B", "C", "D"].map(name => add_job(manager, name, 2, [110]))
    check_one_of_four_wins(
      manager,
      wanted,
      job => taking(manager, 1, job),
      name => "Screen 1 has already been taken for {name}.",
    )
  })
}

test "of two workers who take different screens for one color at once, just one succeeds" {
  play(() => {
    workers = [as_manager(), as_worker()]
    add_screens(workers[0], 1, 110, count: 2)
    job = add_job(workers[0], "Tees", 2, [110])
    requests = [1, 2].map(number => taking(workers[0], number, job))
    replies = race(workers, requests)
    expect replies.count(reply => reply.status() == 200) == 1
    expect replies.count(reply => reply.contains("White already has screen")) == 1
  })
}

test "a screen that doesn't suit the color is refused, with the reason" {
  play(() => {
    (manager, dana) = (as_manager(), as_worker())
    (tees, caps) = (add_job(manager, "Tees", 2, [110, 156]), add_job(manager, "Caps", 3, [110]))
    add_screens(dana, 1, 110)
    expect refusal_of(dana, taking(dana, 1, tees, ink: 1))
      == "Screen 1 is 110 mesh, and Navy needs 156."
    expect refusal_of(dana, taking(dana, 1, tees, ink: 2))
      == "That color is no longer part of Tees."
    expect as_printer().send(taking(dana, 1, tees)) fails e and e.kind is :forbidden

    prepare(dana, 1, caps)
    manager.send(Server.jobs.cancel(Seen.of(caps)))
    expect refusal_of(dana, taking(dana, 1, caps)) == "Caps has already been canceled."
    expect refusal_of(dana, taking(dana, 1, tees))
      == "Screen 1 hasn't been washed out, and doesn't have this design."
  })
}

test "a screen that's put back can be taken for another job" {
  play(() => {
    manager = as_manager()
    (tees, caps) = (add_job(manager, "Tees", 2, [110]), add_job(manager, "Caps", 3, [110]))
    add_screens(manager, 1, 110, :coated)
    manager.send(taking(manager, 1, tees))
    mark_steps(manager, 1, [:put_back])
    manager.send(taking(manager, 1, caps))
    screen = look_at(manager, 1)
    expect screen.purpose?.job == caps.number and screen.stage is :coated
  })
}

test "a worker who resends after a crash still has the screen, and nobody else gets it" {
  set_time_limit(2m)
  play(() => {
    manager = as_manager()
    (tees, caps) = (add_job(manager, "Tees", 2, [110]), add_job(manager, "Caps", 3, [110]))
    add_screens(manager, 1, 110)
    (dana, request) = (as_worker().with_header("idempotency-key", "k1"), taking(manager, 1, tees))
    _ = simulate(() => dana.post_call(request))
    dana.send(request)
    kill()
    start([])
    expect refusal_of(manager, taking(manager, 1, caps))
      == "Screen 1 has already been taken for Tees."
  })
}
