// One job, with the screen for each of its colors.
import locale
import ../../share/orders { Ink }
import ../../share/schedules { Waiter }
import ../../src/account
import ../../src/board { JobColor, Leftover }
import ../../src/jobs { ShownJob }
import ../../src/screens { Rack }
import ./dates { Due }
import ./frames { ColorFrame, Frame, InkDot }
import ./job_card { PrintedButton, VerdictBadge }
import ./job_controls { ManagerButtons }
import ./later_screens
import ./layout { Shell }
import ./outlook { ColorOutlook, Verdict }
import ./step_button { NextStepButton }
import ./take_button { TakeButtons }
import ./words

view JobPage(number: Int) at "/jobs/{number}" in Shell {
  live details = await Server.board.one_job(number)
  live actions = await Server.account.my_actions()
  live rack = await Server.screens.list()
  live ahead = match @details {
    :open(card, schedule) => some(outlook.job_on(card, schedule, dates.today))
    :closed(_, _) => none
  }

  live job = match @details {
    :open(card, _) => card.job
    :closed(closed, _) => closed
  }

  <title>{@job.order.name}</title>
  <main class="flow">
    <header>
      <hgroup><h1>{@job.order.name}</h1><p>{words.particulars(@job)}</p></hgroup>
      if @actions.has(:manage_jobs) { <ManagerButtons job={@job}/> }
      if @ahead?.verdict == :ready and @actions.has(:print_jobs) {
        <PrintedButton class="primary" job={@job}/>
      }
    </header>
    <div class="with-aside">
      if @ahead is some(open) {
        <Colors colors={open.colors} rack={@rack} may_take={@actions.has(:work_screens)}/>
      }
      if @details is :closed(_, leftovers) { <Leftovers leftovers={leftovers}/> }
      <Facts job={@job} verdict={@ahead?.verdict}/>
    </div>
  </main>
}

view Colors(colors: [ColorOutlook], rack: Rack, may_take: Bool) {
  <section class="panel">
    <h2>
      "Screens"
      <span class="badge">
        "{colors.count(it => it.color.progress is :ready)} of {colors.size} ready"
      </span>
    </h2>
    for ahead in colors key ahead.color.slot {
      <ColorRow ahead={ahead} rack={rack} may_take={may_take}/>
    }
  </section>
}

view ColorRow(ahead: ColorOutlook, rack: Rack, may_take: Bool) {
  color = ahead.color

  <div class="chore" tabindex="-1">
    <ColorFrame ahead={ahead}/>
    <InkNote ink={color.ink}>
      if ahead.waiter is some(waiter) { <DueBack waiter={waiter}/> } else { {situation(color)} }
      if color.kept_stencil is some(stencil) and color.screen is some(blank) {
        " "
        <a href="/screens/{stencil}">"Screen {stencil}"</a>
        " still has this design. Putting screen {blank.number} back would let it be used."
      }
      if ahead.is_unmet() and later_screens.has_any_for(color, rack.screens) {
        " A later job has a blank one."
      }
    </InkNote>
    if color.screen is some(screen) and screen.is_taken {
      // The plan only has intentions for free screens.
      if color.progress is not :ready { <NextStepButton screen={screen} intention={none}/> }
    } else if may_take {
      <TakeButtons color={color} rack={rack}/>
    }
  </div>
}

view DueBack(waiter: Waiter) {
  "Due back {locale.date(waiter.wait.due, :month_and_day)}: "
  <a href="/screens/{waiter.wait.screen}">"screen {waiter.wait.screen}"</a>
  ", from "
  <a href="/jobs/{waiter.wait.giver}">{waiter.giver_name}</a>
  if waiter.is_giver_short { ", which is short of screens." } else { "." }
}

fn situation(color: JobColor) -> Text {
  screen = color.screen else return "No screen of this mesh is left to take or wash out."
  rest = match color.progress {
    :ready => "carries the design."
    :to_expose => "is coated, and waiting to be exposed."
    :to_coat => "has been taken, and needs coating."
    :to_reuse => "still has this design, so it only has to be taken."
    :to_wash => "has to be washed out first."
    else => "is lined up, but nobody has taken it yet."
  }

  "Screen {screen.number} {rest}"
}

view Leftovers(leftovers: [Leftover]) {
  <section class="panel">
    <h2>"Where its designs are"</h2>
    for leftover in leftovers key leftover.ink.id {
      <div class="chore">
        if leftover.screen is some(screen) { <Frame screen={screen}/> }
        <InkNote ink={leftover.ink}>{fate(leftover)}</InkNote>
      </div>
    }
  </section>
}

fn fate(leftover: Leftover) -> Text {
  screen = leftover.screen else return "No screen has this design now."
  if screen.is_taken { return "It's in use for another order of this job." }
  words.hold_on(screen) else "It isn't held, so it may be washed out."
}

view InkNote(ink: Ink, children: view()) {
  <div class="destination">
    <b><InkDot swatch={ink.swatch}/>"{ink.name} · {ink.mesh} mesh"</b>
    <p class="muted">children()</p>
  </div>
}

view Facts(job: ShownJob, verdict: Verdict?) {
  <dl class="card facts">
    <dt>"Status"</dt>
    <dd>
      if verdict is some(known) {
        <VerdictBadge verdict={known}/>
      } else {
        <span class="badge">{job.status.label}</span>
      }
    </dd>
    <dt>"Print date"</dt>
    <dd>
      {locale.date(job.order.date, :full)}
      if job.status is :open {
        " · "
        <Due date={job.order.date}/>
      }
    </dd>
    <dt>"After printing"</dt>
    <dd>
      if job.order.will_repeat {
        "Hold the screens for a repeat order"
      } else {
        "No repeat order is expected"
      }
    </dd>
    if not job.order.notes.is_blank() {
      <dt>"Notes"</dt>
      <dd class="notes">{job.order.notes}</dd>
    }
  </dl>
}
