import server/scenarios
import ./main { play }
import ./shop { add_screens, as_printer, as_worker, look_at, mark_steps, refusal_of, seen_screen }

with scenarios

test "a screen can't skip a stage" {
  play(() => {
    dana = as_worker()
    add_screens(dana, 1, 110, :finished)
    expect refusal_of(dana, Server.marks.mark(seen_screen(dana, 1), :coat))
      == "Screen 1 has to be washed out before it's coated."
    mark_steps(dana, 1, [:wash])
    expect look_at(dana, 1).steps == [:coat]
    mark_steps(dana, 1, [:coat])
    expect refusal_of(dana, Server.marks.mark(seen_screen(dana, 1), :expose))
      == "Screen 1 has to be taken for a job before it's exposed."
    mark_steps(dana, 1, [:spoil])
    expect look_at(dana, 1).stage is :finished
  })
}

test "a mark from an old page is refused, even if the same stage has come round again" {
  play(() => {
    dana = as_worker()
    add_screens(dana, 1, 110, :finished)
    yesterday = seen_screen(dana, 1)
    mark_steps(dana, 1, [:wash, :coat, :spoil])
    expect refusal_of(dana, Server.marks.mark(yesterday, :wash)).contains("has changed since")
  })
}

test "a printer is offered no steps, and can't mark any" {
  play(() => {
    pat = as_printer()
    add_screens(as_worker(), 1, 110)
    expect look_at(pat, 1).steps.is_empty()
    expect pat.send(Server.marks.mark(seen_screen(pat, 1), :coat)) fails e and e.kind is :forbidden
  })
}
