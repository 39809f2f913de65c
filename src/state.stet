// What the server saves, and the rules that it follows. Rows are held in memory, and each change is
// synced to a log on disk before the reply is sent.
import time
import server/members
import server/saved_state
import server/store
import ../share/orders { Slot }
import ../share/roles { Role }
import ../share/stages { ScreenNumber }
import ../share/turnarounds { Turnaround }
import ./rows { Event, Job, Screen }
import ./shop_rules {
  follows_the_stages, has_real_stencil, is_active_manager, is_edited_while_open, is_held_if_wanted,
  is_printed_when_ready, may_change_job, may_change_screen, only_moves_earlier, respects_hold,
  stays_spoiled, suits_its_job,
}

// A form shows the message that follows each `where`.
pub type UserName = Text
  where not it.is_blank() and it.char_count() <= 100, "Enter a name of up to 100 characters."

pub data JobIndexes { open_by_date: store.Index<time.Date>, original: store.Index<Int> }

pub JobIndexes is store.Indexes<Int, Job> {
  fn add_keys(edit self, _number: Int, job: Job) {
    if job.status is :open { @open_by_date.add(job.order.date) }
    @original.add(job.original)
  }
}

pub data ScreenIndexes { slot: store.Index<(Int, Int)>, job: store.Index<Int> }

pub ScreenIndexes is store.Indexes<ScreenNumber, Screen> {
  fn add_keys(edit self, _number: ScreenNumber, screen: Screen) {
    taken_for = screen.taken_for else return
    @slot.add_unique((taken_for.job, taken_for.ink))  // So a color never has two screens.
    @job.add(taken_for.job)
  }
}

// Everyone in the shop may see all of these rows, apart from the invitations.
pub type State {
  // By user id. Show these to others, and not email addresses.
  pub names: store.Table<Text, UserName> = store.Table(),
  pub jobs: store.Table<Int, Job, store.InMemory, JobIndexes> = store.Table(),  // by number
  pub screens: store.Table<ScreenNumber, Screen, store.InMemory, ScreenIndexes> = store.Table(),
  pub history: store.Table<ScreenNumber, List<Event>> = store.Table(),  // newest first
  // The id of the manager who last sent each waiting invitation, by the invitee's id. Invitations
  // from before this table was added have no row.
  pub invitations: store.Table<Text, Text> = store.Table(),
  pub turnaround: Turnaround = 2,
}

pub fn State.screen_for(self, slot: Slot) -> (ScreenNumber, Screen)? {
  claim if result is some((number, screen)) {
    identical(@screens.row(number), some(screen)) and screen.taken_for == slot
  }

  claim every number: ScreenNumber {
    if @screens.row(number)?.taken_for == slot { result is some((found, _)) and found == number }
  }

  @screens.find(it => it.slot, (slot.job, slot.ink))
}

pub spec fn State.has_screen_for(self, slot: Slot) -> Bool {
  any number: ScreenNumber { @screens.row(number)?.taken_for == slot }
}

// Each taken screen is on a color of an open job, with that color's mesh and no other's design.
pub spec fn State.is_valid(self) -> Bool {
  every number: ScreenNumber {
    if @screens.row(number) is some(screen) and screen.taken_for is some(slot) {
      @jobs.row(slot.job) is some(job)
        and job.status is :open
        and any ink in job.order.inks { ink.id == slot.ink and ink.mesh == screen.mesh }
        and (screen.design is none or screen.design == job.design_for(slot.ink))
    }
  }
}

pub proof fn new_shop_is_valid() { claim State {}.is_valid() }

pub State is store.Tables

pub const database = saved_state.Database<State>.new()

// Users sign in with an email address that they've shown is theirs. Their session is in a cookie.
pub const store_options: saved_state.Options = saved_state.Options {
  members: members.Options {
    token_transport: :cookie,
    names: :confirmed_emails,
    // This lets one manager disable another who has left.
    top_role: Role.manager.rank(),
  },
}

pub State is saved_state.Stored {
  keeps_members = true
  keeps_jobs = true
  staff_role = Role.manager.rank()  // The lowest rank for an export that takes `Staff`.

  // This runs after every change, whichever mutation, job or sign-up made it. If a rule is broken,
  // nothing is saved.
  fn rules(before: State, after: State, edit tx: saved_state.Tx) {
    // A new table won't compile until it's listed here.
    State { names, jobs, screens, history: _, invitations, turnaround } = after
    role = roles.with_rank(tx.role)

    only_own_name = names.all_changes(before.names, (member_id, _, _) => member_id == tx.user_id)
    tx.guard_rule("only a manager can set someone else's name", only_own_name or role is :manager)

    // Accounts aren't in the State, so this has to look at every sender.
    has_senders = invitations.all().values().all(id => is_active_manager(tx.members.get(id)))
    tx.guard_rule("an invitation's sender is still a manager", has_senders)

    until_ended = invitations.all_changes(before.invitations, (id, _, now) => {
      now is not none or tx.members.get(id)?.invited != true
    })

    tx.guard_rule("an invitation keeps its sender until it's accepted or withdrawn", until_ended)

    is_in_charge = turnaround == before.turnaround or role is :manager
    kept_in_charge = tx.keeps_rule("only a manager changes the turnaround", is_in_charge)
    proved require kept_in_charge

    by_manager = jobs.all_changes(before.jobs, (_, was, now) => may_change_job(role, was, now))
    kept_by_manager = tx.keeps_rule("a manager changes jobs, and a printer prints them", by_manager)
    proved require kept_by_manager

    // The next job's number comes from how many there are, and designs are named by job numbers.
    still_there = jobs.all_changes(before.jobs, (_, _, now) => now is not none)
    kept_still_there = tx.keeps_rule("a job is never deleted", still_there)
    proved require kept_still_there

    while_open = jobs.all_changes(before.jobs, (_, was, now) => is_edited_while_open(was, now))
    kept_while_open = tx.keeps_rule("a closed job isn't edited", while_open)
    proved require kept_while_open

    by_darkroom = screens.all_changes(before.screens, (_, was, now) => {
      may_change_screen(role, after, was, now)
    })

    kept_by_darkroom = tx.keeps_rule("a printer only changes screens by printing", by_darkroom)
    proved require kept_by_darkroom

    earlier =
      screens.all_changes(before.screens, (_, was, now) => { only_moves_earlier(after, was, now) })

    kept_earlier = tx.keeps_rule("a taken screen only moves blank to an earlier job", earlier)
    proved require kept_earlier

    held = screens.all_changes(before.screens, (_, was, now) => respects_hold(role, was, now))
    kept_held = tx.keeps_rule("a held screen is kept until a manager releases it", held)
    proved require kept_held

    if_wanted = screens.all_changes(before.screens, (_, was, now) => {
      slot = was?.taken_for else return true
      job = jobs.get(slot.job) else return true  // Another rule keeps it from being deleted.
      is_held_if_wanted(job, was, now)
    })

    kept_if_wanted = tx.keeps_rule("a job holds just the screens that its repeat needs", if_wanted)
    proved require kept_if_wanted

    in_turn = screens.all_changes(before.screens, (_, was, now) => follows_the_stages(was, now))
    kept_in_turn = tx.keeps_rule("a screen doesn't skip a stage, or swap its design", in_turn)
    proved require kept_in_turn

    is_real = screens.all_changes(before.screens, (_, was, now) => has_real_stencil(was, now))
    kept_real = tx.keeps_rule("a design is only on the mesh that it was exposed on", is_real)
    proved require kept_real

    until_washed = screens.all_changes(before.screens, (_, was, now) => stays_spoiled(was, now))
    kept_until_washed = tx.keeps_rule("a screen is spoiled until it's washed out", until_washed)
    proved require kept_until_washed

    when_ready = jobs.all_changes(before.jobs, (number, was, now) => {
      is_printed_when_ready(before, number, was, now)
    })

    kept_when_ready = tx.keeps_rule("only a job that's ready is printed", when_ready)
    proved require kept_when_ready

    // So no route relies on `invariants` to stop it.
    if not tx.skips_proof {
      proved require if before.is_valid() { after.is_valid() }
    }
  }

  // A screen can be made wrong for its job by a change to either one, so this takes two rules.
  fn invariants(before: State, after: State, edit checks: saved_state.Checks) {
    State { jobs, screens, .. } = after

    screens_suit = screens.all_changes(before.screens, (_, _, now) => {
      if now is some(screen) { suits_its_job(after, screen) } else { true }
    })

    checks.guard_rule("a screen is only taken for an open job's color that it suits", screens_suit)

    jobs_suit = jobs.all_changes(before.jobs, (number, _, _) => {
      screens
        .all_with_key(it => it.job, number)
        .values()
        .all(screen => suits_its_job(after, screen))
    })

    checks.guard_rule("a job lets go of the screens that no longer suit it", jobs_suit)
    proved require if before.is_valid() and checks.have_passed() { after.is_valid() }
  }
}
