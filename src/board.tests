import server/scenarios
import ./main { play }
import ./shop {
  add_job, add_screens, as_manager, change, mark_steps, order_for, prepare, print_with, summary,
  taking,
}

with scenarios

test "screens go by date, then by order of entry, and follow a date that's moved" {
  play(() => {
    manager = as_manager()
    add_screens(manager, 1, 110)
    add_screens(manager, 2, 110, :finished)
    var late = add_job(manager, "Late", 9, [110])
    _ = (add_job(manager, "Zoo", 2, [110]), add_job(manager, "Art", 2, [110]))
    expect summary(manager)
      == ["Zoo preparing: to_take 1", "Art needs_washing: to_wash 2", "Late short: missing"]

    change(manager, edit late, order => { order = order_for("Rush", 1, [110]) })
    expect summary(manager)
      == ["Rush preparing: to_take 1", "Zoo needs_washing: to_wash 2", "Art short: missing"]
  })
}

test "a taken screen stays with its job when an earlier one is entered" {
  play(() => {
    manager = as_manager()
    add_screens(manager, 1, 110, count: 2)
    manager.send(taking(manager, 1, add_job(manager, "Tees", 9, [110])))
    _ = add_job(manager, "Rush", 1, [110, 110])
    expect summary(manager) == ["Rush short: to_take 2, missing", "Tees preparing: to_coat 1"]
  })
}

test "a job stops being ready when a stencil is spoiled, or a color is added" {
  play(() => {
    manager = as_manager()
    add_screens(manager, 1, 110)
    var tees = add_job(manager, "Tees", 2, [110])
    prepare(manager, 1, tees)
    expect summary(manager) == ["Tees ready: ready 1"]
    if each(true, false) {
      mark_steps(manager, 1, [:spoil])
      expect summary(manager) == ["Tees needs_washing: to_wash 1"]
    } else {
      change(manager, edit tees, order => { order = order_for("Tees", 2, [110, 110]) })
      expect summary(manager) == ["Tees short: ready 1, missing"]
    }
  })
}

test "screens with no design are washed out first, then the oldest, and held ones never" {
  play(() => {
    manager = as_manager()
    add_screens(manager, 1, 110, count: 3)
    for number in [1, 3, 2] {
      job = add_job(manager, "Old", 1, [110], will_repeat: number == 1)
      print_with(manager, number, job)
    }

    add_screens(manager, 4, 110, :finished)
    _ = add_job(manager, "New", 2, [110, 110, 110, 110])
    expect summary(manager) == ["New short: to_wash 4, to_wash 3, to_wash 2, missing"]
  })
}
