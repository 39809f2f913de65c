// Stopping a press in the Wash out, Coat or Expose list once, if a screen has strayed from it. The
// worker may have that one in their hands.
import calls { Seen }
import ../../share/work_lists { WorkList }
import ../../src/board { JobCard }
import ../../src/darkroom
import ../../src/shown_screens { ShownScreen, Version }
import ./list_memory { ListMemory, OwnChange, Sight }

var memory = ListMemory()
var saves_under_way = 0

// A page that has any of the lists draws this once, even while they're hidden. It shows nothing.
pub view ListWatch(cards: [JobCard], rack: [ShownScreen] = []) {
  live sight = Sight(cards, rack)

  task begin { @memory = ListMemory() }

  // Until a save is answered, there's no telling whose a change is.
  task follow {
    run while @saves_under_way == 0
    restart on @sight

    @memory.catch_up(@sight)
  }
}

// Any save from such a page that could change a list goes through here, so that it stops nothing.
pub fn save_own<E>(change: OwnChange, save: fn() fails E) {
  @saves_under_way += 1
  on_exit(() => { @saves_under_way -= 1 })
  await save()
  @memory.note(change)
}

pub view ListButton(list: WorkList, screen: ShownScreen) {
  live decision = calls.deciding_on(screen.version)

  if screen.steps.has(list.step) {
    <button
      class="small"
      aria-label="{list.step.label}: screen {screen.number}"
      on.click={await mark(list, copy @decision.seen)}
    >
      {list.step.label}
    </button>
  }
}

// Even a press that's sure to be stopped is sent, since the page only drops the rest of a double
// click that led to a call. The refusal is worded here, where the strays are forgotten, so that
// none is forgotten untold.
fn mark(list: WorkList, take seen: Seen<Version>) {
  await catch_up()
  shown = @memory.shown_in(list)
  await save_own(:marked(seen.value.number, list), () => {
    await Server.darkroom.mark_listed(seen, list, shown)
  }) catch refusal {
    if refusal.kind is not :invalid { fail refusal }
    await catch_up()
    news = @memory.take_news(list)
    if news.is_empty() { fail refusal }
    fail calls.invalid(
      "Nothing was saved, because this list has changed. {news.join(" ")} Check which screen you have, and press again."
    )
  }
}

// Waits until the memory has taken in any save that was under way.
fn catch_up() {
  await until @saves_under_way == 0
  await next_draw()
}
