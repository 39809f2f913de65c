// Stopping a press in the Wash out, Coat or Expose list once, if a screen has strayed from it. The
// worker may have that one in their hands.
//
// 1. `ListWatch` shows each new board to the memory, which marks the rows that have strayed.
// 2. `mark_in_list` sends a press with its list's rows. The server refuses it if one is marked, or
//    has strayed since the page last heard.
// 3. The worker is told of the strays, which are then forgotten, so their next press is saved.
import calls { Seen }
import ../../share/work_lists { WorkList }
import ../../src/board { JobCard }
import ../../src/list_marks
import ../../src/screens { Rack }
import ../../src/shown_screens { Version }
import ./list_memory { ListMemory, OwnChange, Sight, Stray }

var memory = ListMemory()
var saves_under_way = 0

// A page that has any of the lists draws this once, even while they're hidden. It shows nothing.
// `Sight` says what it misses with no `rack`.
pub view ListWatch(cards: [JobCard], rack: Rack?) {
  live sight = Sight(cards, rack)

  task begin { @memory = ListMemory() }

  // Until a save is answered, there's no telling whose a change is.
  task follow {
    run while @saves_under_way == 0
    restart on @sight

    @memory.take_in(@sight)
  }
}

// Any save from such a page that could change a list goes through here, so that it stops nothing.
pub fn save_own<E>(change: OwnChange, save: fn() fails E) {
  @saves_under_way += 1
  on_exit(() => { @saves_under_way -= 1 })
  await save()
  @memory.note(change)
}

// Even a press that's sure to be stopped is sent, since the page only drops the rest of a double
// click that led to a call. The refusal is worded here, where the strays are forgotten, so that
// none is forgotten untold.
pub fn mark_in_list(list: WorkList, take seen: Seen<Version>) {
  await settle_saves()
  shown = @memory.shown_in(list)
  await save_own(:marked(seen.value.number, list), () => {
    await Server.list_marks.mark_listed(seen, list, shown)
  }) catch refusal {
    if refusal.kind is not :invalid { fail refusal }
    await settle_saves()
    strays = @memory.strays_in(list)
    @memory.forget_strays(list)
    if strays.is_empty() { fail refusal }
    fail calls.invalid(stop_message(strays))
  }
}

// Waits until the memory has taken in any save that was under way.
fn settle_saves() {
  await until @saves_under_way == 0
  await next_draw()
}

fn stop_message(strays: [Stray]) -> Text {
  var sentences: List<Text> = [work_lists.list_has_changed]
  for stray in strays {
    if stray.taker is some(taker) {
      sentences.push("Screen {stray.number} is now taken for {taker}.")
    }
  }

  // A board that's left on for days may have dozens of these.
  free = strays.filter(it => it.taker is none).map(it => "{it.number}")
  match free.size {
    0 => {}
    1 => sentences.push("Screen {free[0]} was removed from it.")
    else => sentences.push("Screens {free.join(", ")} were removed from it.")
  }

  sentences.push("Check which screen you have, and press again.")
  sentences.join(" ")
}
