import calls { Edit, Seen }
import server/access_test { Customer }
import server/scenarios { Reply, TestClient, anonymous, checkpoint }
import server/two_worlds
import ./holds
import ./jobs
import ./list_marks
import ./main { play }
import ./people
import ./reset
import ./screens
import ./shop { add_job, add_screens, change, mark_steps, moving, prepare, seen_screen, taking }
import ./sign_ins { invited, mailed_code, signed_in }
import ./turnaround
import ./marks

// This finds each export by itself, and fails if a visitor, a leaver or the wrong role can use it.
// The shop's jobs and screens are meant for everyone in it, so they're listed as shared.
test "each route keeps users apart" with scenarios {
  set_time_limit(5m)
  access_test.run(play, set_up_users, [
    :shared("/_calls/reset/*"),
    :shared("/_calls/board/*"),
    :shared("/_calls/holds/*"),
    :shared("/_calls/job_search/*"),
    :shared("/_calls/jobs/*"),
    :shared("/_calls/list_marks/*"),
    :shared("/_calls/marks/*"),
    :shared("/_calls/moves/*"),
    :shared("/_calls/screens/*"),
    :shared("/_calls/takes/*"),
    :shared("/_calls/turnaround/*"),
  ])
}

// The test above lets a `:shared` route send anything. This one plays a scene twice, changing only
// a secret, and fails if any route then sends an outsider something different.
test "only a manager can tell what a member's email address is" with scenarios {
  set_time_limit(5m)
  two_worlds.run(play, worlds => hide_an_address(edit worlds, has_worked: false))
}

// The outsiders try every word in a scene, and this one has Ann's password. So signing in is left
// to the test above.
test "the work that a member does doesn't give away their email address" with scenarios {
  set_time_limit(5m)
  two_worlds.run(play, worlds => hide_an_address(edit worlds, has_worked: true), except: [
    "POST /_calls/account/sign_in",
  ])
}

fn hide_an_address(edit worlds: two_worlds.Worlds, has_worked: Bool) {
  (admin, (bo, _), (dana, _)) = (signed_in("admin"), invited("bo"), invited("dana", :darkroom))
  _ = worlds.secretly_either(
    owner: admin,
    outsiders: [bo, dana, anonymous()],
    () => add_ann(admin, "ann", has_worked),
    () => add_ann(admin, "amy", has_worked),
  )

  // The test can't make up these calls by itself.
  add_screens(dana, 2, 110)
  add_screens(dana, 3, 110, :finished, count: 2)
  (job, kept, torn) = (add_job(admin, "Caps", 2, [110]), seen_screen(dana, 3), seen_screen(dana, 4))
  rush = add_job(admin, "Rush", 1, [110])
  for outsider in [bo, dana, anonymous()] {
    _ = outsider.post_call(Server.screens.one(1))
    _ = outsider.post_call(Server.jobs.update(job.number, Edit.of(job.order, job.order)))
    _ = outsider.post_call(Server.screens.change_mesh(2, Edit.of(110, 110)))
    _ = outsider.post_call(taking(admin, 2, job))
    _ = outsider.post_call(moving(admin, 2, rush))
    _ = outsider.post_call(Server.list_marks.mark_listed(seen_screen(admin, 2), :coat, []))
    _ = outsider.post_call(Server.marks.mark(seen_screen(admin, 2), :put_back))
    _ = outsider.post_call(Server.holds.place(kept, "May"))
    _ = outsider.post_call(Server.holds.release(kept))
    _ = outsider.post_call(Server.screens.retire(torn))
    _ = outsider.post_call(Server.turnaround.update(Edit.of(2, 3)))
  }
}

// Her work puts her in screen 1's history, which everyone can read.
fn add_ann(admin: TestClient, mailbox: Str, has_worked: Bool) -> Reply {
  since = checkpoint()
  invitation = admin.post_call(Server.people.invite("Ann", "{mailbox}@example.com", :darkroom))
  if has_worked {
    anonymous().send(Server.reset.set_password(mailed_code(mailbox, since), "a-password"))
    add_screens(signed_in(mailbox), 1, 110)
  }

  invitation
}

// What a role may use comes after `except`, so that a route that's added later is refused too.
const not_for_printers = """
  /_calls/* except /_calls/account/* /_calls/reset/* /_calls/session /_calls/sign_out
  /_calls/board/* /_calls/screens/list /_calls/screens/one /_calls/job_search/find
  /_calls/jobs/mark_printed
  """

const not_for_darkroom = "/_calls/jobs/* /_calls/holds/release /_calls/turnaround/*"

// This is called for each of two users, on one server. If the test can't make an export work, it
// prints a line to add here, and a release waits for that.
fn set_up_users(name: Str) -> Customer {
  (manager, (signed_out, _)) = (signed_in("admin"), invited("old-{name}"))
  expect signed_out.post("/_calls/sign_out", "").status() == 204
  ((printer, _), (worker, _)) = (invited(name), invited("darkroom-{name}", :darkroom))
  (leaver, leaver_id) = invited("left-{name}", :manager)
  run_a_job(manager, worker, printer)
  _ = manager.send(Server.turnaround.update(Edit.of(2, 2)))
  Customer {
    people: [copy printer, copy worker],
    staff: [copy manager],
    staff_only: ["/_calls/people/*"],
    refused: [
      (signed_out, "/_calls/account/my_name"),
      (printer, not_for_printers),
      (worker, not_for_darkroom),
    ],
    leavers: [(leaver, manager.new_call(Server.people.set_disabled(leaver_id, true)))],
  }
}

// The test can't make up calls that depend on earlier ones, so this shows it some that work.
fn run_a_job(manager: TestClient, worker: TestClient, printer: TestClient) {
  var job = add_job(manager, "Tees", 2, [110, 110])
  change(manager, edit job, order => { order.shirts = 40 })
  for ink in 0..2 {
    number = job.number * 2 + ink
    add_screens(worker, number, 110)
    prepare(worker, number, job, ink)
  }

  printer.send(Server.jobs.mark_printed(Seen.of(job)))
  _ = manager.send(Server.jobs.repeat(job.number, job.order.date, 10))
  tidy_up(manager, worker, job.number * 2)
}

fn tidy_up(manager: TestClient, worker: TestClient, number: Int) {
  worker.send(Server.holds.place(seen_screen(worker, number), "May"))
  manager.send(Server.holds.release(seen_screen(manager, number)))
  mark_steps(worker, number, [:wash])
  job = add_job(manager, "Caps", 2, [110])
  worker.send(taking(worker, number, job))
  worker.send(moving(worker, number, add_job(manager, "Rush", 1, [110])))
  mark_steps(worker, number, [:put_back, :coat, :spoil, :wash])
  prepare(worker, number, job)
  mark_steps(worker, number, [:finish])
  manager.send(Server.jobs.cancel(Seen.of(job)))
  manager.send(Server.jobs.reopen(Seen.of(jobs.ShownJob { ..job, status: :canceled })))
  _ = worker.send(Server.screens.change_mesh(number, Edit.of(110, 156)))
  worker.send(Server.screens.retire(seen_screen(worker, number)))
}
