// Taking a screen for a color.
import calls
import icons { Icon }
import locale
import widgets/dialog
import widgets/menus
import widgets/toasts
import ../../share/orders { color_label }
import ../../share/stages { ScreenNumber }
import ../../src/board { JobColor }
import ../../src/moves
import ../../src/screens { Rack }
import ../../src/shown_screens { Intention, Purpose, ShownScreen, Version }
import ../../src/takes
import ./later_screens
import ./list_watch { save_own }

// Offers the screen that's lined up for the color, and any other blank one in `rack` that would do.
// The free ones come before those that later jobs have taken.
pub view TakeButtons(color: JobColor, rack: Rack) {
  live others = rack.screens.filter(screen => {
    is_blank = screen.stage is :clean | :coated and not screen.is_taken
    is_blank and screen.mesh == color.ink.mesh and screen.number != color.screen?.number
  })

  live has_offer = color.progress is :to_take | :to_reuse

  <div class="buttons">
    if @has_offer and color.screen is some(screen) {
      <TakeButton color={color} screen={screen}/>
    }
    if not @others.is_empty() or later_screens.has_any_for(color, rack.screens) {
      <menus.Menu
        class="small"
        class.icon={@has_offer}
        aria-label="Other screens for {name_of(color)}"
      >
        view label() {
          if not @has_offer { "Other screens" }
          <Icon name={icons.chevron_down}/>
        }
        for screen in @others {
          <OtherScreen
            color={color}
            screen={screen}
            intention={rack.intentions.get(screen.number)}
          />
        }
        for screen in later_screens.choices_for(color, rack.screens) {
          owner = screen.purpose else panic("a taken screen has a job")
          <LaterScreen color={color} screen={screen} owner={owner}/>
        }
      </menus.Menu>
    }
  </div>
}

// If a colleague's work lines up a different screen, the next press is stopped once, since the
// worker may have the old one in their hands.
view TakeButton(color: JobColor, screen: ShownScreen) {
  live decision = calls.deciding_on(screen.version)

  <button
    class="small take"
    aria-label="Take for {name_of(color)}"
    on.click={await take_for(color, copy @decision.seen)}
  >
    "Take"
  </button>
}

view OtherScreen(color: JobColor, screen: ShownScreen, intention: Intention?) {
  live decision = calls.deciding_on(screen.version)

  <menus.MenuItem
    aria-label="Take screen {screen.number}"
    on.click={await take_for(color, copy @decision.seen)}
  >
    <span class="choice">
      "Take screen {screen.number}"
      <small class="muted">"{screen.stage.label} · {intention?.label else "Spare"}"</small>
    </span>
  </menus.MenuItem>
}

view LaterScreen(color: JobColor, screen: ShownScreen, owner: Purpose) {
  live decision = calls.deciding_on(screen.version)

  <menus.MenuItem
    aria-label="Move screen {screen.number}"
    on.click={await move_for(color, owner, copy @decision.seen)}
  >
    <span class="choice">
      "Move screen {screen.number}"
      <small class="muted">"{screen.stage.label} · Taken for {job_and_date(owner)}"</small>
    </span>
  </menus.MenuItem>
}

fn take_for(take color: JobColor, take seen: calls.Seen<Version>) {
  await give(seen.value.number, color, () => await Server.takes.take_screen(seen, color.slot))
}

// `seen` is from before the question, so the screen is only moved from the job that it names.
fn move_for(take color: JobColor, take owner: Purpose, take seen: calls.Seen<Version>) {
  question = "Move screen {seen.value.number} to {name_of(color)}?"
  detail = "{job_and_date(owner)} will lose it, and may be left short."
  if await dialog.confirm(question, detail, accept: "Move it") {
    await give(seen.value.number, color, () => await Server.moves.move_screen(seen, color.slot))
  }
}

fn give<E>(number: ScreenNumber, color: JobColor, save: fn() fails E) {
  await save_own(:gave(number, color.slot), save)
  toasts.show("Screen {number} is yours, for {name_of(color)}.", kind: :success)
}

fn job_and_date(owner: Purpose) -> Text {
  "{owner.job_name} on {locale.date(owner.date, :month_and_day)}"
}

fn name_of(color: JobColor) -> Text { color_label(color.job_name, color.ink) }
