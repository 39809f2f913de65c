// The screens to wash out, and whatever washing can't supply, for each mesh that's short.
import icons { Icon }
import locale
import ../../src/board { JobCard, JobColor, Shortfall }
import ./dates { Due }
import ./frames { Frame, InkDot }
import ./later_screens
import ./outlook { MeshOutlook }
import ./step_button { ListButton }

pub view WashList(meshes: [MeshOutlook], cards: [JobCard]) {
  <section class="panel" id="wash-out" aria-label="Wash out">
    <h2>
      <Icon name={icons.droplets}/>
      "Wash out"
      <span class="badge">"{meshes.sum(it => it.shortfall.to_wash.size)}"</span>
    </h2>
    if meshes.is_empty() { <p class="muted">"No job is short of screens."</p> }
    for ahead in meshes key ahead.shortfall.mesh { <MeshShortfall ahead={ahead} cards={cards}/> }
  </section>
}

view MeshShortfall(ahead: MeshOutlook, cards: [JobCard]) {
  shortfall = ahead.shortfall

  <div class="shortfall">
    <h3>
      "{shortfall.mesh} mesh "
      <small>"{shortfall.needed} needed, {shortfall.on_hand} on hand"</small>
    </h3>
    for color in shortfall.to_wash key color.screen?.number {
      screen = color.screen else continue
      <div class="chore">
        <Frame screen={screen}/>
        <Destination color={color}/>
        <ListButton list={:wash} screen={screen}/>
      </div>
    }
    match ahead.waiting {
      0 => {}
      1 => <p class="waiting muted">"1 color is waiting for a screen due back."</p>
      else => <p class="waiting muted">
        "{ahead.waiting} colors are waiting for screens due back."
      </p>
    }
    if ahead.unmet.first() is some(first) {
      <p class="still-short">
        <strong>"Still {ahead.unmet.size} short"</strong>
        ", starting with {first.job_name} on {locale.date(first.date, :month_and_day)}. "
        <br/>
        {why_not_washed(shortfall)}
        match later_screens.count_for(first, cards) {
          0 => {}
          1 => " 1 blank screen is taken for a later job."
          count => " {count} blank screens are taken for later jobs."
        }
      </p>
    }
  </div>
}

fn why_not_washed(shortfall: Shortfall) -> Text {
  var reasons = List<Text>()
  match shortfall.held {
    0 => {}
    1 => reasons.push("1 finished screen is held for a repeat order.")
    else => reasons.push("{shortfall.held} finished screens are held for repeat orders.")
  }

  match shortfall.kept {
    0 => {}
    1 => reasons.push("1 finished screen is kept for a job that needs its design.")
    else =>
      reasons.push("{shortfall.kept} finished screens are kept for jobs that need their designs.")
  }

  if reasons.is_empty() { "There's nothing more to wash out." } else { reasons.join(" ") }
}

// Says which color a screen is being made ready for.
pub view Destination(color: JobColor) {
  <div class="destination">
    <a href="/jobs/{color.slot.job}">"For {color.job_name}"</a>
    <p class="muted">
      <InkDot swatch={color.ink.swatch}/>
      "{color.ink.name} · {color.ink.mesh} · "
      <Due date={color.date}/>
    </p>
  </div>
}
