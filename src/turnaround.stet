// Setting the shop's turnaround, which everyone reads on the board.
import calls { Edit }
import server/backend { User }
import ../share/turnarounds { Turnaround }
import ./access
import ./state { State }

export mutation update(user: User, edit db: State, change: Edit<Turnaround>) -> Turnaround {
  access.permit(user, :set_turnaround)
  db.turnaround = change.over(db.turnaround)
  db.turnaround
}
