// One screen: where it stands, what can be done with it, and who did what.
import locale
import widgets/relative_time { RelativeTime }
import ../../share/schedules { Waiter }
import ../../src/account
import ../../src/screens { HistoryLine }
import ../../src/shown_screens { Intention, ShownScreen }
import ./dates
import ./frames { Frame, StageName }
import ./layout { Shell }
import ./screen_controls { HoldCard, StockButtons }
import ./step_button { StepButton }

view ScreenPage(number: Int) at "/screens/{number}" in Shell {
  live details = await Server.screens.one(number)
  live actions = await Server.account.my_actions()
  live screen = @details.screen
  live waiters =
    @details.schedule.waiters_on(dates.today).values().filter(it => it.wait.screen == number)

  <title>"Screen {number}"</title>
  <main class="flow">
    <header>
      <h1>"Screen {number}"</h1>
      if @actions.has(:work_screens) and not @screen.is_taken and @screen.hold is none {
        <StockButtons screen={@screen}/>
      }
    </header>
    <div class="with-aside">
      <div class="stack">
        <Portrait screen={@screen} intention={@details.intention}/>
        if not @waiters.is_empty() { <Waiters waiters={@waiters}/> }
        if @screen.stage is :exposed | :finished {
          <HoldCard
            screen={@screen}
            may_hold={@actions.has(:work_screens)}
            may_release={@actions.has(:release_holds)}
          />
        }
      </div>
      <History lines={@details.history}/>
    </div>
  </main>
}

view Portrait(screen: ShownScreen, intention: Intention?) {
  <div class="card portrait">
    <div class="enlarged"><Frame screen={screen}/></div>
    <dl class="facts">
      <dt>"Stage"</dt>
      <dd><StageName stage={screen.stage}/></dd>
      <dt>"Mesh"</dt>
      <dd>"{screen.mesh}"</dd>
      if screen.purpose is some(purpose) {
        <dt>
          if screen.is_taken { "Taken for" } else { "Still has the design of" }
        </dt>
        <dd><a href="/jobs/{purpose.job}">{purpose.label}</a></dd>
      }
      if intention is some(next) {
        <dt>"Next"</dt>
        <dd>{next.label}</dd>
      }
    </dl>
    if not screen.steps.is_empty() {
      <div class="row steps">
        for step in screen.steps key step {
          <StepButton screen={screen} intention={intention} step={step}/>
        }
      </div>
    }
  </div>
}

view Waiters(waiters: [Waiter]) {
  <section class="panel" id="waiters">
    <h2>"Jobs waiting for it"</h2>
    <ol class="list">
      for waiter in waiters {
        <li>
          <div>
            <a href="/jobs/{waiter.slot.job}">{waiter.job_name}</a>
            <small>
              "Dated {locale.date(waiter.date, :month_and_day)} · "
              "due back from {waiter.giver_name} on {locale.date(waiter.wait.due, :month_and_day)}"
            </small>
          </div>
        </li>
      }
    </ol>
  </section>
}

view History(lines: [HistoryLine]) {
  <section class="panel">
    <h2>"History"</h2>
    <ul class="list">
      for i, line in lines key i {
        <li>
          <div>
            {line.what}
            <small>"{line.who} · " <RelativeTime at={line.at} is_past={true}/></small>
          </div>
        </li>
      }
    </ul>
  </section>
}
