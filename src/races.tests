// Helpers in which several people send their requests at once.
import calls { ExportCall }
import tasks
import server/scenarios { Reply, TestClient }
import ./jobs { ShownJob }
import ./shop { as_worker, look_at }

// Each person sends the request at their own place in the list, and the test is run again with them
// arriving in other orders.
pub fn race(people: [TestClient], requests: [ExportCall<()>]) -> List<Reply> {
  simulate(only: [], () => tasks.map_index(people.size, i => people[i].post_call(requests[i])))
}

// Four workers each `ask` for screen 1, for one of the four jobs. Just one may get it, and the rest
// have to be `told` the name of the job that did.
pub fn check_one_of_four_wins(
  manager: TestClient,
  wanted: [ShownJob],
  ask: fn(ShownJob) -> ExportCall<()>,
  told: fn(Str) -> Text,
) {
  workers = ["ann", "bo", "cy", "di"].map(name => as_worker(name))
  replies = race(workers, wanted.map(job => ask(job)))

  owner = look_at(manager, 1).purpose else panic("nobody got it")
  winner = wanted.first_where(job => job.number == owner.job) else panic("another job has it")
  for i, reply in replies {
    if wanted[i] == winner {
      expect reply.status() == 200
    } else {
      expect reply.status() != 200 and reply.contains(told(winner.order.name))
    }
  }
}
