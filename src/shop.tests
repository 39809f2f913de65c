// What the scenes share: the shop's people, and short ways to do their work.
import calls { ExportCall, Seen }
import server/scenarios { TestClient }
import ../share/stages { Stage, Step }
import ./account { signed_in }
import ./darkroom
import ./people { invited }
import ./screens { Batch }
import ./shown_screens { ShownScreen, Version }

pub fn as_manager() -> TestClient { signed_in("admin") }
pub fn as_worker(name: Str = "dana") -> TestClient { invited(name, :darkroom).0 }
pub fn as_printer() -> TestClient { invited("pat", :printer).0 }

pub fn add_screens(who: TestClient, first: Int, mesh: Int, stage: Stage = :clean, count: Int = 1) {
  who.send(Server.screens.add(Batch { first, count, mesh, stage }))
}

pub fn look_at(who: TestClient, number: Int) -> ShownScreen {
  rack = who.send(Server.screens.list())
  rack.first_where(screen => screen.number == number) else panic("no such screen")
}

pub fn seen_screen(who: TestClient, number: Int) -> Seen<Version> {
  Seen.of(look_at(who, number).version)
}

pub fn mark_steps(who: TestClient, number: Int, steps: [Step]) {
  for step in steps {
    who.send(Server.darkroom.mark(seen_screen(who, number), step))
  }
}

// Gives what the person is told when their call is refused.
pub fn refusal_of<T: Owned>(who: TestClient, call: ExportCall<T>) -> Text {
  _ = who.send(call) catch error { return error.message }
  "It wasn't refused."
}
