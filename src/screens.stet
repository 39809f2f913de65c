// The shop's screens, as the page reads them.
import fields
import server/backend { User }
import ../share/stages { Mesh, ScreenNumber, Stage }
import ./rows { Screen }
import ./state { State }

pub data ShownScreen { key number: ScreenNumber, mesh: Mesh, stage: Stage }

pub ShownScreen is fields.Fields

fn shown(number: ScreenNumber, screen: Screen) -> ShownScreen {
  ShownScreen { number, mesh: screen.mesh, stage: screen.stage }
}

export query list(_user: User, db: State) -> List<ShownScreen> {
  db.screens.all().map(row => shown(row.key(), row.value()))
}
