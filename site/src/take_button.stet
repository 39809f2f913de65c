// Taking a screen for a color.
import calls
import icons { Icon }
import widgets/menus
import widgets/toasts
import ../../src/board { JobColor }
import ../../src/darkroom
import ../../src/shown_screens { ShownScreen, Version }

// Offers the screen that's lined up for the color, and any other blank one in `rack` that would do.
pub view TakeButtons(color: JobColor, rack: [ShownScreen]) {
  live others = rack.filter(screen => {
    is_blank = screen.stage is :clean | :coated and not screen.is_taken
    is_blank and screen.mesh == color.ink.mesh and screen.number != color.screen?.number
  })

  <div class="buttons">
    if color.progress is :to_take | :to_reuse and color.screen is some(screen) {
      <TakeButton color={color} screen={screen}/>
    }
    if not @others.is_empty() {
      <menus.Menu class="small icon" aria-label="Other screens for {name_of(color)}">
        view label() { <Icon name={icons.chevron_down}/> }
        for screen in @others { <OtherScreen color={color} screen={screen}/> }
      </menus.Menu>
    }
  </div>
}

// If a colleague's work lines up a different screen, the next press is stopped once, since the
// worker may have the old one in their hands.
view TakeButton(color: JobColor, screen: ShownScreen) {
  live decision = calls.deciding_on(screen.version)

  <button
    class="small take"
    aria-label="Take for {name_of(color)}"
    on.click={await take_for(color, copy @decision.seen)}
  >
    "Take"
  </button>
}

view OtherScreen(color: JobColor, screen: ShownScreen) {
  live decision = calls.deciding_on(screen.version)

  <menus.MenuItem
    aria-label="Take screen {screen.number}"
    on.click={await take_for(color, copy @decision.seen)}
  >
    <span class="choice">
      "Take screen {screen.number}"
      <small class="muted">"{screen.stage.label} · {screen.planned else "Spare"}"</small>
    </span>
  </menus.MenuItem>
}

fn take_for(take color: JobColor, take seen: calls.Seen<Version>) {
  await Server.darkroom.take_screen(seen, color.slot)
  toasts.show("Screen {seen.value.number} is yours, for {name_of(color)}.", kind: :success)
}

fn name_of(color: JobColor) -> Text { "{color.job_name} · {color.ink.name}" }
