// Whether a job can go on the press. The board, the printers' button and the rules all ask here.
import ../share/orders { Ink, Slot }
import ../share/stages { ScreenNumber }
import ./rows { Design, Job }
import ./state { State }

pub fn is_ready(db: State, job_number: Int, job: Job) -> Bool {
  claim result == has_all_its_screens(db, job_number, job)

  job.order.inks.all(ink => has_prepared_screen(db, job_number, job, ink))
}

fn has_prepared_screen(db: State, job_number: Int, job: Job, ink: Ink) -> Bool {
  claim result == any number: ScreenNumber { is_prepared(db, number, job_number, job, ink) }

  (_, screen) = db.screen_for(Slot { job: job_number, ink: ink.id }) else return false
  screen.stage is :exposed and screen.mesh == ink.mesh and screen.design == job.design_for(ink.id)
}

pub spec fn has_all_its_screens(db: State, job_number: Int, job: Job) -> Bool {
  every ink in job.order.inks {
    any number: ScreenNumber { is_prepared(db, number, job_number, job, ink) }
  }
}

spec fn is_prepared(db: State, number: ScreenNumber, job_number: Int, job: Job, ink: Ink) -> Bool {
  db.screens.row(number) is some(screen)
    and screen.taken_for == Slot { job: job_number, ink: ink.id }
    and screen.stage is :exposed
    and screen.mesh == ink.mesh
    and screen.design == Design { original: job.original, ink: ink.id }
}

// One screen never counts for two colors, even if they have the same name and mesh.
pub proof fn colors_never_share(db: State, number: ScreenNumber, job_number: Int, job: Job) {
  claim every i, ink in job.order.inks {
    every earlier in job.order.inks[..i] {
      not (is_prepared(db, number, job_number, job, ink)
        and is_prepared(db, number, job_number, job, earlier))
    }
  }
}
