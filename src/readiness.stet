// Whether a job can go on the press. The board, the printers' button and the rules all ask here.
import ../share/orders { Ink, Inks, Slot }
import ../share/stages { ScreenNumber }
import ./state { State }

pub fn is_ready(db: State, job: Int, inks: Inks) -> Bool {
  claim if result {
    every ink in inks {
      any number: ScreenNumber { is_prepared(db, number, job, ink) }
    }
  }

  inks.all(ink => has_prepared_screen(db, job, ink))
}

fn has_prepared_screen(db: State, job: Int, ink: Ink) -> Bool {
  claim if result {
    any number: ScreenNumber { is_prepared(db, number, job, ink) }
  }

  (_, screen) = db.screen_for(Slot { job, ink: ink.id }) else return false
  screen.stage is :exposed and screen.mesh == ink.mesh
}

spec fn is_prepared(db: State, number: ScreenNumber, job: Int, ink: Ink) -> Bool {
  db.screens.row(number) is some(screen)
    and screen.taken_for == Slot { job, ink: ink.id }
    and screen.stage is :exposed
    and screen.mesh == ink.mesh
}

// One screen never counts for two colors, even if they have the same name and mesh.
pub proof fn colors_never_share(db: State, number: ScreenNumber, job: Int, inks: Inks) {
  claim every i in 0..inks.size {
    every j in 0..i {
      not (is_prepared(db, number, job, inks[i]) and is_prepared(db, number, job, inks[j]))
    }
  }
}
