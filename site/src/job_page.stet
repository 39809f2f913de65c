// One job, with the screen for each of its colors.
import calls
import locale
import widgets/dialog
import ../../share/progress { Readiness }
import ../../src/account
import ../../src/board { JobColor }
import ../../src/jobs { ShownJob }
import ../../src/screens
import ../../src/shown_screens { ShownScreen }
import ./dates { Due }
import ./frames { ColorFrame, InkDot }
import ./job_card { PrintedButton, ReadinessBadge }
import ./layout { Shell }
import ./step_button { NextStepButton }
import ./take_button { TakeButtons }
import ./words

view JobPage(number: Int) at "/jobs/{number}" in Shell {
  live card = await Server.board.one_job(number)
  live actions = await Server.account.my_actions()
  live rack = await Server.screens.list()
  live job = @card.job

  <title>{@job.order.name}</title>
  <main class="flow">
    <header>
      <hgroup><h1>{@job.order.name}</h1><p>{words.particulars(@job)}</p></hgroup>
      if @actions.has(:manage_jobs) { <ManagerButtons job={@job}/> }
      if @card.readiness is :ready and @actions.has(:print_jobs) {
        <PrintedButton class="primary" job={@job}/>
      }
    </header>
    <div class="with-aside">
      if @job.status is :open {
        <section class="panel">
          <h2>
            "Screens"
            <span class="badge">
              "{@card.colors.count(it => it.progress is :ready)} of {@card.colors.size} ready"
            </span>
          </h2>
          for color in @card.colors {
            <ColorRow color={color} rack={@rack} may_take={@actions.has(:work_screens)}/>
          }
        </section>
      }
      <Facts job={@job} readiness={@card.readiness}/>
    </div>
  </main>
}

view ColorRow(color: JobColor, rack: [ShownScreen], may_take: Bool) {
  <div class="chore" tabindex="-1">
    <ColorFrame color={color}/>
    <div class="destination">
      <b><InkDot swatch={color.ink.swatch}/>"{color.ink.name} · {color.ink.mesh} mesh"</b>
      <p class="muted">{situation(color)}</p>
    </div>
    if color.screen is some(screen) and screen.is_taken {
      <NextStepButton screen={screen}/>
    } else if may_take {
      <TakeButtons color={color} rack={rack}/>
    }
  </div>
}

fn situation(color: JobColor) -> Text {
  screen = color.screen else return "No screen of this mesh is left to take or wash out."
  rest = match color.progress {
    :ready => "carries the design."
    :to_expose => "is coated, and waiting to be exposed."
    :to_coat => "has been taken, and needs coating."
    :to_reuse => "still has this design, so it only has to be taken."
    :to_wash => "has to be washed out first."
    else => "is lined up, but nobody has taken it yet."
  }

  "Screen {screen.number} {rest}"
}

view Facts(job: ShownJob, readiness: Readiness) {
  <dl class="card facts">
    <dt>"Status"</dt>
    <dd>
      if job.status is :open {
        <ReadinessBadge readiness={readiness}/>
      } else {
        <span class="badge">{job.status.label}</span>
      }
    </dd>
    <dt>"Print date"</dt>
    <dd>
      {locale.date(job.order.date, :full)}
      if job.status is :open {
        " · "
        <Due date={job.order.date}/>
      }
    </dd>
    <dt>"After printing"</dt>
    <dd>
      if job.order.will_repeat {
        "Hold the screens for a repeat order"
      } else {
        "The screens may be washed out"
      }
    </dd>
    if not job.order.notes.is_blank() {
      <dt>"Notes"</dt>
      <dd class="notes">{job.order.notes}</dd>
    }
  </dl>
}

view ManagerButtons(job: ShownJob) {
  live decision = calls.deciding_on(job)

  fn cancel() {
    detail = "Its blank screens go back in the rack, and its exposed ones are finished with."
    if await dialog.confirm(
      "Cancel {job.order.name}?",
      detail,
      accept: "Cancel it",
      decline: "Keep it",
      is_destructive: true,
    ) {
      await Server.jobs.cancel(@decision.seen)
    }
  }

  if job.status is :open {
    <button class="ghost" on.click={await cancel()}>"Cancel job"</button>
    <a class="button" href="/jobs/{job.number}/edit">"Edit"</a>
  }
}
