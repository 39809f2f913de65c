// Marking a step from the Wash out, Coat or Expose list. site/src/list_watch.stet is the page's
// half of this.
import calls { Seen }
import server/backend { Tx, User }
import ../share/work_lists { Listed, Standing, WorkList }
import ./access
import ./marks
import ./plan { plan_for }
import ./shown_screens { Version }
import ./state { State }

// Marks a screen from a list, which has to be as the page `shown` it. A worker who has another of
// its screens in their hands could otherwise mark this one in its place.
export mutation mark_listed(
  user: User,
  edit db: State,
  edit tx: Tx,
  seen: Seen<Version>,
  list: WorkList,
  shown: List<Listed>,
) {
  // Nothing is saved in Coat or Expose once one of its screens has gone to another color, or none.
  claim if succeeds and list is not :wash {
    every listed in shown {
      (old db).screens.row(listed.number) is some(screen) and screen.taken_for == listed.taken_for
    }
  }

  claim if succeeds {
    every listed in shown { not listed.is_stray }
  }

  access.permit(user, :work_screens)
  check_none_strayed(db, list, shown)
  marks.save_step(user, edit db, edit tx, seen, list.step)
}

fn check_none_strayed(db: State, list: WorkList, shown: [Listed]) {
  picks = if list is :wash { plan_for(db).offers.values() } else { [] }
  to_wash = Set.of(picks.filter(pick => pick.source is :washing).map(pick => pick.number))
  for listed in shown {
    now = db.screens.get(listed.number).map(it => Standing {
      stage: it.stage,
      taken_for: it.taken_for,
      revision: it.revision,
      is_to_wash: to_wash.has(listed.number),
    })

    if work_lists.has_strayed(list, listed, now) { fail calls.invalid(work_lists.list_has_changed) }
  }
}
