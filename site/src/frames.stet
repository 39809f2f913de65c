// The little drawing of a screen, which looks as the real one does at each stage.
import colors
import icons { Icon }
import ../../share/stages { Stage }
import ../../src/shown_screens { ShownScreen }
import ./outlook { ColorOutlook }

pub view Frame(screen: ShownScreen, is_offered: Bool = false) {
  <a
    class="frame {screen.stage.name}"
    href="/screens/{screen.number}"
    aria-label="Screen {screen.number}, {screen.stage.label.lower_ascii()}"
    class.offered={is_offered}
  >
    if screen.stage is :exposed | :finished and screen.purpose?.ink is some(ink) {
      <span class="stencil" style.color="{ink_color(ink.swatch)}"><Icon name={icons.shirt}/></span>
    }
    if screen.hold is not none { <span class="lock"><Icon name={icons.lock}/></span> }
    <b>"{screen.number}"</b>
  </a>
}

// A screen that's only offered to the color has a dashed edge.
pub view ColorFrame(ahead: ColorOutlook) {
  if ahead.color.screen is some(screen) {
    <Frame screen={screen} is_offered={not screen.is_taken}/>
  } else if ahead.waiter is not none {
    <span class="frame awaited" aria-hidden="true"><Icon name={icons.clock}/></span>
  } else {
    <span class="frame gap" aria-hidden="true">"?"</span>
  }
}

pub view InkDot(swatch: Str) {
  <span class="ink-dot" style.background-color="{ink_color(swatch)}"></span>
}

fn ink_color(swatch: Str) -> colors.Color {
  colors.parse(swatch) else panic("a swatch is a hex color")
}

pub view StageName(stage: Stage) {
  <span class="stage-name"><span class="stage-chip {stage.name}"></span>{stage.label}</span>
}
