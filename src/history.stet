// Saving a screen, along with who did what to it.
import server/backend { Tx }
import ../share/stages { ScreenNumber }
import ./rows { Event, Screen }
import ./state { State }

const events_kept = 30

pub fn save(edit db: State, edit tx: Tx, number: ScreenNumber, screen: Screen, what: Str) {
  db.screens.put(number, Screen { ..screen, revision: tx.new_id() })

  var events = db.history.get(number) else []
  events.insert(0, Event { at: tx.now, user_id: tx.user_id, what })
  events.truncate(events_kept)
  db.history.put(number, events)
}
