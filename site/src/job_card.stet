// A job on the board, and the parts of that which its own page shows too.
import calls
import locale
import widgets/dialog
import widgets/toasts
import ../../share/progress { Progress }
import ../../src/jobs { ShownJob }
import ./dates { DateLeaf, Due }
import ./frames { ColorFrame, InkDot }
import ./list_watch { save_own }
import ./outlook { ColorOutlook, JobOutlook, Verdict }
import ./words

pub view Card(card: JobOutlook, may_print: Bool) {
  live order = card.job.order

  <article class="card job {card.verdict.name}" aria-label={@order.name}>
    <div class="heading">
      <DateLeaf date={@order.date}/>
      <div class="names">
        <h3><a href="/jobs/{card.job.number}">{@order.name}</a></h3>
        <p class="muted"><Due date={@order.date}/>" · {words.particulars(card.job)}"</p>
      </div>
      if card.verdict is :ready and may_print {
        <PrintedButton class="primary" job={card.job}/>
      } else {
        <VerdictBadge verdict={card.verdict}/>
      }
    </div>
    <ul class="colors">
      for ahead in card.colors key ahead.color.slot { <ColorTile ahead={ahead}/> }
    </ul>
    if card.verdict is :ready and not @order.notes.is_blank() {
      <p class="notes">{@order.notes}</p>
    }
  </article>
}

view ColorTile(ahead: ColorOutlook) {
  color = ahead.color

  <li>
    <ColorFrame ahead={ahead}/>
    <div>
      <p class="ink"><InkDot swatch={color.ink.swatch}/>{color.ink.name}</p>
      <p class="muted">"{color.ink.mesh} mesh"</p>
      if ahead.waiter is some(waiter) {
        <p class="progress due_back">"Due back {locale.date(waiter.wait.due, :month_and_day)}"</p>
      } else {
        <p class="progress {color.progress.name}">{label_of(color.progress)}</p>
      }
    </div>
  </li>
}

table label_of(progress: Progress) -> Str {
  :ready     => "Ready"
  :to_expose => "To expose"
  :to_coat   => "To coat"
  :to_take   => "To take"
  :to_reuse  => "To reuse"
  :to_wash   => "To wash out"
  :missing   => "No screen"
}

pub view VerdictBadge(verdict: Verdict) {
  <span class="badge {verdict.tone}">{verdict.label}</span>
}

pub view PrintedButton(job: ShownJob, ...button) {
  live decision = calls.deciding_on(job)

  fn mark_printed() {
    name = copy job.order.name
    detail = if job.order.will_repeat {
      "Its screens will be held for the repeat order."
    } else {
      "Its screens will be finished with, and may be washed out unless they're held."
    }

    if await dialog.confirm("Has {name} been printed?", detail, accept: "Yes, it's printed") {
      await save_own(:printed(job.number), () => await Server.jobs.mark_printed(@decision.seen))
      toasts.show("{name} is printed.", kind: :success)
    }
  }

  <button aria-label="Mark printed: {job.order.name}" on.click={await mark_printed()} ...>
    "Mark printed"
  </button>
}
