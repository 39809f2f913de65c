// A job on the board, and the parts of that which its own page shows too.
import calls
import widgets/dialog
import widgets/toasts
import ../../share/progress { Readiness }
import ../../src/board { JobCard, JobColor }
import ../../src/jobs { ShownJob }
import ./dates { DateLeaf, Due }
import ./frames { ColorFrame, InkDot }
import ./list_watch { save_own }
import ./words

pub view Card(card: JobCard, may_print: Bool) {
  live order = card.job.order

  <article class="card job {card.readiness.name}" aria-label={@order.name}>
    <div class="heading">
      <DateLeaf date={@order.date}/>
      <div class="names">
        <h3><a href="/jobs/{card.job.number}">{@order.name}</a></h3>
        <p class="muted"><Due date={@order.date}/>" · {words.particulars(card.job)}"</p>
      </div>
      if card.readiness is :ready and may_print {
        <PrintedButton class="primary" job={card.job}/>
      } else {
        <ReadinessBadge readiness={card.readiness}/>
      }
    </div>
    <ul class="colors">
      for color in card.colors { <ColorTile color={color}/> }
    </ul>
    if card.readiness is :ready and not @order.notes.is_blank() {
      <p class="notes">{@order.notes}</p>
    }
  </article>
}

view ColorTile(color: JobColor) {
  <li>
    <ColorFrame color={color}/>
    <div>
      <p class="ink"><InkDot swatch={color.ink.swatch}/>{color.ink.name}</p>
      <p class="muted">"{color.ink.mesh} mesh"</p>
      <p class="progress {color.progress.name}">{words.progress_of(color)}</p>
    </div>
  </li>
}

pub view ReadinessBadge(readiness: Readiness) {
  <span class="badge {readiness.tone}">{readiness.label}</span>
}

pub view PrintedButton(job: ShownJob, ...button) {
  live decision = calls.deciding_on(job)

  fn mark_printed() {
    name = copy job.order.name
    detail = if job.order.will_repeat {
      "Its screens will be held for the repeat order."
    } else {
      "Its screens will be finished with, and may be washed out unless they're held."
    }

    if await dialog.confirm("Has {name} been printed?", detail, accept: "Yes, it's printed") {
      await save_own(:printed(job.number), () => await Server.jobs.mark_printed(@decision.seen))
      toasts.show("{name} is printed.", kind: :success)
    }
  }

  <button aria-label="Mark printed: {job.order.name}" on.click={await mark_printed()} ...>
    "Mark printed"
  </button>
}
