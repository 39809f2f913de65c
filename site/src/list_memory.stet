// What an open page remembers of its Wash out, Coat and Expose lists, so that it can tell a worker
// which screens have strayed from one.
import ../../share/orders { Slot, color_label }
import ../../share/stages { ScreenNumber }
import ../../share/work_lists { Listed, Standing, WorkList }
import ../../src/board { JobCard }
import ../../src/jobs { ShownJob }
import ../../src/screens { Rack }
import ../../src/shown_screens { Version }

// What the worker has saved from this page.
pub type OwnChange = marked(ScreenNumber, WorkList) | gave(ScreenNumber, Slot) | printed(Int)

// A screen that has strayed, with the name of any color that has now taken it.
pub data Stray { number: ScreenNumber, taker: Text? }

// The shop as the page has it. `standings` only has the screens that are on the jobs' cards.
pub type Sight {
  standings: Map<ScreenNumber, Standing> = Map(),
  takers: Map<ScreenNumber, Text> = Map(),
  jobs: List<ShownJob> = [],
  // This is none on the board, which doesn't fetch the rack. So there, a colleague's change to a
  // screen passes as the worker's own if it comes with the answer to their "Mark printed".
  rack: List<Version>? = none,
}

pub fn Sight.new(cards: [JobCard], rack: Rack?) -> Sight {
  var sight = Sight {
    jobs: cards.map(card => card.job),
    rack: rack.map(it => it.screens.map(screen => screen.version)),
  }

  for card in cards {
    for color in card.colors {
      screen = color.screen else continue
      if screen.is_taken {
        sight.takers[screen.number] = color_label(color.job_name, color.ink)
      }

      sight.standings[screen.number] = Standing {
        stage: screen.stage,
        taken_for: if screen.is_taken { color.slot } else { none },
        revision: screen.version.revision,
        is_to_wash: color.progress is :to_wash,
      }
    }
  }

  sight
}

// `rows` has what the lists show, and each stray until the worker has been told of it.
pub type ListMemory {
  rows: Map<(WorkList, ScreenNumber), Listed> = Map(),
  sight: Sight = Sight {},
  own: List<OwnChange> = [],  // since that sight
}

pub fn ListMemory.new() -> ListMemory { ListMemory {} }

pub fn ListMemory.shown_in(self, list: WorkList) -> List<Listed> {
  @rows.filter((key, _) => key.0 == list).values()
}

// Has the rows be as the worker now expects, so that only someone else's change is a surprise.
pub fn ListMemory.note(edit self, change: OwnChange) {
  @own.push(change)
  match change {
    :marked(number, list) => {
      row = @rows.swap_remove((list, number)) else return
      if list is :coat { @add_row(:expose, Listed { ..row, revision: none }) }
    }
    :gave(number, slot) => for list in [WorkList.coat, WorkList.expose] {
      if edit @rows.get((list, number)) is some(row) {
        row.taken_for = slot
        row.revision = none
      }
    }
    :printed(_) => {}
  }
}

// Keeps the rows that have strayed since the last sight, and replaces the rest with the new one's.
pub fn ListMemory.take_in(edit self, take sight: Sight) {
  is_own_doing = @own.any(can_reshuffle_washing) and @has_only_own_changes(sight)
  @rows.retain(((list, number), row) => {
    if list is :wash and is_own_doing { return row.is_stray }
    work_lists.has_strayed(list, row, sight.standings.get(number))
  })

  for _, edit row in @rows { row.is_stray = true }
  @sight = sight
  @own.clear()
  @add_current_rows()
}

// Most changes can take any screen off the wash list, as when an exposure frees an older stencil.
// Washing one only takes that one off.
fn can_reshuffle_washing(change: OwnChange) -> Bool { change is not :marked(_, :wash) }

// Whether all is as it was, apart from the jobs and screens that the worker has saved.
fn ListMemory.has_only_own_changes(self, now: Sight) -> Bool {
  var printed = Set<Int>(), saved = Set<ScreenNumber>()
  for change in @own {
    match change {
      :printed(job) => printed.add(job)
      :marked(number, _) | :gave(number, _) => saved.add(number)
    }
  }

  @sight.jobs.filter(job => not printed.has(job.number)) == now.jobs
    and @sight.rack_without(saved) == now.rack_without(saved)
}

fn Sight.rack_without(self, numbers: Set<ScreenNumber>) -> List<Version>? {
  (try @rack).filter(it => not numbers.has(it.number))
}

fn ListMemory.add_current_rows(edit self) {
  for number, it in copy @sight.standings {
    list = it.list() else continue
    @add_row(list, Listed { number, taken_for: it.taken_for, revision: it.revision })
  }
}

// A stray that has come back is still a stray.
fn ListMemory.add_row(edit self, list: WorkList, row: Listed) {
  if not @rows.has((list, row.number)) { @rows[(list, row.number)] = row }
}

// These are in number order.
pub fn ListMemory.strays_in(self, list: WorkList) -> List<Stray> {
  numbers = @shown_in(list).filter(it => it.is_stray).map(it => it.number).sorted()
  numbers.map(number => Stray { number, taker: @sight.takers.get(number) })
}

// One that has come back to the list is an ordinary row from now on.
pub fn ListMemory.forget_strays(edit self, list: WorkList) {
  @rows.retain((key, row) => key.0 != list or not row.is_stray)
  @add_current_rows()
}
