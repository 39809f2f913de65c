// The readiness board.
import icons { Icon }
import locale
import ../../src/account
import ../../src/board
import ./dates
import ./job_card { Card }
import ./job_controls { NewJobLink }
import ./layout { Shell }
import ./list_watch { ListWatch }
import ./outlook { JobOutlook, Verdict }
import ./turnaround_setting { TurnaroundSetting }
import ./wash_list { WashList }

view BoardPage() at "/" in Shell {
  live current = await Server.board.overview()
  live ahead = outlook.board_on(@current, dates.today)
  live actions = await Server.account.my_actions()

  <title>"Press board"</title>
  <ListWatch cards={@current.cards} rack={none}/>
  <main class="flow">
    <header>
      <hgroup><h1>"Press board"</h1><p>{locale.date(dates.today, :full)}</p></hgroup>
      <TurnaroundSetting
        days={@current.schedule.turnaround}
        may_change={@actions.has(:set_turnaround)}
      />
      if @actions.has(:manage_jobs) {
        <NewJobLink/>
      }
    </header>
    if @ahead.jobs.is_empty() {
      <div class="empty">
        <Icon name={icons.shirt}/>
        <h2>"No jobs are waiting to be printed."</h2>
        <p>
          "Once the shop's screens are listed, each job that a manager enters is matched with them here."
        </p>
        <a class="button" href="/screens">"Go to the screens"</a>
      </div>
    } else {
      <Tally cards={@ahead.jobs}/>
      <div class="with-aside">
        <JobLists cards={@ahead.jobs} may_print={@actions.has(:print_jobs)}/>
        <WashList meshes={@ahead.meshes} cards={@current.cards}/>
      </div>
    }
  </main>
}

view Tally(cards: [JobOutlook]) {
  <dl class="stats tally">
    for verdict in Verdict.all key verdict {
      <div>
        <dt><span class="status {verdict.tone}">{verdict.label}</span></dt>
        <dd>"{cards.count(card => card.verdict == verdict)}"</dd>
      </div>
    }
  </dl>
}

view JobLists(cards: [JobOutlook], may_print: Bool) {
  live ready = cards.filter(card => card.verdict is :ready)
  live waiting = cards.filter(card => card.verdict is not :ready)

  <div class="stack roomy">
    <div class="stack" id="ready">
      <h2>"Can start now"</h2>
      if @ready.is_empty() { <p class="empty">"No job has all of its screens yet."</p> }
      for card in @ready key card.job.number { <Card card={card} may_print={may_print}/> }
    </div>
    if not @waiting.is_empty() {
      <div class="stack" id="waiting">
        <hgroup>
          <h2>"Waiting for screens"</h2>
          <p>"Screens are lined up in date order. One with a dashed edge hasn't been taken yet."</p>
        </hgroup>
        for card in @waiting key card.job.number { <Card card={card} may_print={may_print}/> }
      </div>
    }
  </div>
}
