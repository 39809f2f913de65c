// What a manager can do with a job.
import calls
import icons { Icon }
import router
import widgets/dialog
import ../../src/jobs { ShownJob }
import ./layout { Field }

pub view NewJobLink() {
  <a class="button primary" href="/jobs/new"><Icon name={icons.plus}/>"New job"</a>
}

pub view ManagerButtons(job: ShownJob) {
  live decision = calls.deciding_on(job)
  var is_repeating = false

  fn cancel() {
    detail = "Its blank screens go back in the rack, and its exposed ones are finished with."
    if await dialog.confirm(
      "Cancel {job.order.name}?",
      detail,
      accept: "Cancel it",
      decline: "Keep it",
      is_destructive: true,
    ) {
      await Server.jobs.cancel(@decision.seen)
    }
  }

  if job.status is :open {
    <button class="ghost" on.click={await cancel()}>"Cancel job"</button>
    <a class="button" href="/jobs/{job.number}/edit">"Edit"</a>
  } else {
    <button class="ghost" on.click={await Server.jobs.reopen(@decision.seen)}>"Reopen"</button>
  }
  if job.status is :printed {
    <button class="primary" on.click={@is_repeating = true}>"Order a repeat"</button>
  }
  if @is_repeating {
    <RepeatDialog job={job} on.close={@is_repeating = false}/>
  }
}

view RepeatDialog(job: ShownJob, on.close) {
  <dialog.Dialog aria-label="Repeat order" on.close={on.close()}>
    <form
      on.submit={
        number = await Server.jobs.repeat(job.number, form)
        router.push("/jobs/{number}")
      }
    >
      <h2>"Repeat {job.order.name}"</h2>
      <p class="muted">"The new job is offered any screens that still have these designs."</p>
      <div class="field-pair">
        <Field label="Print date" name="date" type="date" required autofocus/>
        <Field label="Shirts" name="shirts" inputmode="numeric"/>
      </div>
      <footer>
        <button type="button" on.click={on.close()}>"Cancel"</button>
        <button class="primary">"Add repeat"</button>
      </footer>
    </form>
  </dialog.Dialog>
}
