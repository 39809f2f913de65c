import server/scenarios
import ./main { play }
import ./screens
import ./shop {
  add_job, add_screens, as_manager, as_printer, as_worker, change, look_at, mark_steps, order_for,
  prepare, refusal_of, taking,
}

with scenarios

test "a job is printed only once each color has its own exposed screen, which it then finishes with" {
  play(() => {
    (manager, pat) = (as_manager(), as_printer())
    tees = add_job(manager, "Tees", 2, [110, 110])
    printing = Server.jobs.mark_printed(Seen.of(tees))
    add_screens(manager, 1, 110, count: 2)
    prepare(manager, 1, tees)
    expect refusal_of(pat, printing).starts_with("Tees isn't ready.")
    manager.send(taking(manager, 2, tees, ink: 1))
    mark_steps(manager, 2, [:coat])
    expect refusal_of(pat, printing).starts_with("Tees isn't ready.")

    mark_steps(manager, 2, [:expose])
    expect refusal_of(as_worker(), printing)
      == "Only a printer or a manager can mark a job as printed."
    pat.send(printing)
    expect refusal_of(manager, printing) == "Tees has already been printed."
    for number in 1..=2 {
      screen = look_at(pat, number)
      expect screen.stage is :finished and not screen.is_taken and screen.hold is none
    }
  })
}

test "changing a job lets go of just the screens that no longer suit it" {
  play(() => {
    manager = as_manager()
    var tees = add_job(manager, "Tees", 2, [110, 110, 110])
    add_screens(manager, 1, 110, count: 3)
    prepare(manager, 1, tees, ink: 0)
    prepare(manager, 2, tees, ink: 1)
    manager.send(taking(manager, 3, tees, ink: 2))

    change(manager, edit tees, order => {
      order = order_for("Polos", 9, [110, 230])
      order.inks[0].name = "Cream"
    })

    expect manager.send(Server.screens.list()).screens.map(it => "{it.stage.name} {it.is_taken}")
      == ["exposed true", "finished false", "clean false"]
  })
}

test "a job that has changed isn't printed, canceled or overwritten from an old page" {
  play(() => {
    manager = as_manager()
    tees = add_job(manager, "Tees", 2, [110])
    add_screens(manager, 1, 110)
    prepare(manager, 1, tees)
    var newer = copy tees
    change(manager, edit newer, order => { order.shirts = 500 })

    renaming = Edit.of(tees.order, Order { ..tees.order, name: "Polos" })
    expect manager.send(Server.jobs.update(tees.number, renaming)) fails e
      and e.code == "changed_elsewhere"
    for call in [Server.jobs.mark_printed(Seen.of(tees)), Server.jobs.cancel(Seen.of(tees))] {
      expect manager.send(call) fails e and e.code == "changed_elsewhere"
    }
  })
}

test "only a manager enters, changes or cancels a job, and a canceled one can't be changed" {
  play(() => {
    manager = as_manager()
    tees = add_job(manager, "Tees", 2, [110])
    changing = Server.jobs.update(tees.number, Edit.of(tees.order, order_for("Tees", 3, [110])))
    for other in [as_worker(), as_printer()] {
      message = "Only a manager can enter or change jobs."
      expect refusal_of(other, Server.jobs.add(tees.order)) == message
      expect refusal_of(other, changing) == message
      expect refusal_of(other, Server.jobs.cancel(Seen.of(tees))) == message
    }

    manager.send(Server.jobs.cancel(Seen.of(tees)))
    expect refusal_of(manager, changing) == "Tees has already been canceled."
  })
}

test "a job with no colors, or two that share an id, is refused" {
  play(() => {
    manager = as_manager()
    ink = `{"id":1,"name":"White","swatch":"#ffffff","mesh":110}`
    for (count, is_valid) in [(0, false), (1, true), (2, false)] {
      inks = List.filled(count, ink).join(",")
      body = `{"order":{"name":"Tees","date":"2027-03-02","inks":[` + inks + "]}}"
      expect (manager.post("/_calls/jobs/add", body).status() == 200) == is_valid
    }
  })
}
