// What an open page remembers of its Wash out, Coat and Expose lists, so that it can tell a worker
// which screens have strayed from one.
import ../../share/orders { Slot }
import ../../share/stages { ScreenNumber }
import ../../share/work_lists { Listed, Standing, WorkList }
import ../../src/board { JobCard }
import ../../src/jobs { ShownJob }
import ../../src/shown_screens { ShownScreen, Version }

// What the worker has saved from this page.
pub type OwnChange = marked(ScreenNumber, WorkList) | gave(ScreenNumber, Slot) | printed(Int)

// The shop as the page has it. `standings` only has the screens that are on the jobs' cards.
pub type Sight {
  standings: Map<ScreenNumber, Standing> = Map(),
  takers: Map<ScreenNumber, Text> = Map(),
  jobs: List<ShownJob> = [],
  rack: List<Version> = [],
}

pub fn Sight.new(cards: [JobCard], rack: [ShownScreen]) -> Sight {
  var sight = Sight { jobs: cards.map(card => card.job), rack: rack.map(it => it.version) }
  for card in cards {
    for color in card.colors {
      screen = color.screen else continue
      if screen.is_taken {
        sight.takers[screen.number] = "{color.job_name} · {color.ink.name}"
      }

      sight.standings[screen.number] = Standing {
        stage: screen.stage,
        taken_for: if screen.is_taken { color.slot } else { none },
        revision: screen.version.revision,
        is_to_wash: color.progress is :to_wash,
      }
    }
  }

  sight
}

// `rows` has what the lists show, and each stray until the worker has been told of it.
pub type ListMemory {
  rows: Map<(WorkList, ScreenNumber), Listed> = Map(),
  sight: Sight = Sight {},
  own: List<OwnChange> = [],  // since that sight
}

pub fn ListMemory.new() -> ListMemory { ListMemory {} }

pub fn ListMemory.shown_in(self, list: WorkList) -> List<Listed> {
  @rows.filter((key, _) => key.0 == list).values()
}

// Has the rows be as the worker now expects, so that only someone else's change is a surprise.
pub fn ListMemory.note(edit self, change: OwnChange) {
  @own.push(change)
  match change {
    :marked(number, list) => {
      row = @rows.swap_remove((list, number)) else return
      if list is :coat { @add_row(:expose, Listed { ..row, revision: none }) }
    }
    :gave(number, slot) => for list in [WorkList.coat, WorkList.expose] {
      if edit @rows.get((list, number)) is some(row) {
        row.taken_for = slot
        row.revision = none
      }
    }
    :printed(_) => {}
  }
}

pub fn ListMemory.catch_up(edit self, take sight: Sight) {
  is_own_doing = @explains(sight)
  @rows.retain(((list, number), row) => {
    if list is :wash and is_own_doing { return row.is_stray }
    work_lists.has_strayed(list, row, sight.standings.get(number))
  })

  for _, edit row in @rows { row.is_stray = true }
  @sight = sight
  @own.clear()
  @add_current_rows()
}

// The worker's own change can take any screen off the wash list, as when an exposure frees an older
// stencil. That's taken to be the reason if nothing else has changed. Washing one can't do it.
fn ListMemory.explains(self, now: Sight) -> Bool {
  if @own.all(it => it is :marked(_, :wash)) { return false }
  var was = copy @sight, rack = copy now.rack
  for change in @own {
    match change {
      :printed(job) => was.jobs.retain(it => it.number != job)
      :marked(number, _) | :gave(number, _) => {
        was.rack.retain(it => it.number != number)
        rack.retain(it => it.number != number)
      }
    }
  }

  was.jobs == now.jobs and was.rack == rack
}

fn ListMemory.add_current_rows(edit self) {
  for number, it in copy @sight.standings {
    list = it.list() else continue
    @add_row(list, Listed { number, taken_for: it.taken_for, revision: it.revision })
  }
}

// A stray that has come back is still a stray.
fn ListMemory.add_row(edit self, list: WorkList, row: Listed) {
  if not @rows.has((list, row.number)) { @rows[(list, row.number)] = row }
}

// Gives the sentences that name the list's strays, and forgets those screens.
pub fn ListMemory.take_news(edit self, list: WorkList) -> List<Text> {
  strays = @shown_in(list).filter(it => it.is_stray).map(it => it.number).sorted()
  for number in strays { _ = @rows.swap_remove((list, number)) }
  @add_current_rows()
  var news = strays.filter_map(number => {
    @sight.takers.get(number).map(taker => "Screen {number} is now taken for {taker}.")
  })

  // A board that's left on for days may have dozens of these.
  free = strays.filter(number => not @sight.takers.has(number)).map(number => "{number}")
  match free.size {
    0 => {}
    1 => news.push("Screen {free[0]} was removed from it.")
    else => news.push("Screens {free.join(", ")} were removed from it.")
  }

  news
}
