// Who may do what. Everyone in the shop may read every job and screen, so a query only needs a
// `User`.
import calls
import server/backend { User }
import ../share/roles { Role }
import ../share/stages { ScreenNumber }
import ./rows { Job, Screen }
import ./state { State }

pub table Action | refusal: Str {
  work_screens   | "Only the darkroom or a manager can change screens."
  print_jobs     | "Only a printer or a manager can mark a job as printed."
  manage_jobs    | "Only a manager can enter or change jobs."
  release_holds  | "Only a manager can release a hold."
  set_turnaround | "Only a manager can change the turnaround."
  manage_people  | "Only a manager can see or change accounts."
}

table may(role: Role, action: Action) -> Bool {
  :manager  | _             => true
  :darkroom | :work_screens => true
  :printer  | :print_jobs   => true
  _         | _             => false
}

pub fn allowed(user: User) -> List<Action> {
  Action.all.filter(action => may(roles.with_rank(user.role), action))
}

pub fn permit(user: User, action: Action) {
  if not may(roles.with_rank(user.role), action) { fail calls.forbidden(action.refusal) }
}

pub fn screen(db: State, _user: User, number: ScreenNumber) -> Screen {
  db.screens.get(number) else fail no_such_screen(number)
}

pub fn no_such_screen(number: Int) -> calls.CallError {
  calls.not_found("There's no screen {number}. It may have been retired.")
}

pub fn screen_to_change(
  db: State,
  user: User,
  number: ScreenNumber,
  action: Action = :work_screens,
) -> Screen {
  permit(user, action)
  screen(db, user, number)
}

pub fn job(db: State, _user: User, number: Int) -> Job {
  db.jobs.get(number) else fail calls.not_found("There's no job {number}.")
}

pub fn job_to_change(db: State, user: User, number: Int, action: Action) -> Job {
  permit(user, action)
  job(db, user, number)
}
