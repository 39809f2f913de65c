// The little drawing of a screen, which looks as the real one does at each stage.
import colors
import icons { Icon }
import ../../share/stages { Stage }
import ../../src/shown_screens { ShownScreen }

pub view Frame(screen: ShownScreen, ...span) {
  <span
    class="frame {screen.stage.name}"
    role="img"
    aria-label="Screen {screen.number}, {screen.stage.label.lower_ascii()}"
    ...
  >
    if screen.stage is :exposed | :finished and screen.purpose?.ink is some(ink) {
      <span class="stencil" style.color="{ink_color(ink.swatch)}"><Icon name={icons.shirt}/></span>
    }
    if screen.hold is not none { <span class="lock"><Icon name={icons.lock}/></span> }
    <b>"{screen.number}"</b>
  </span>
}

pub view InkDot(swatch: Str) {
  <span class="ink-dot" style.background-color="{ink_color(swatch)}"></span>
}

fn ink_color(swatch: Str) -> colors.Color {
  colors.parse(swatch) else panic("a swatch is a hex color")
}

pub view StageName(stage: Stage) {
  <span class="stage-name"><span class="stage-chip {stage.name}"></span>{stage.label}</span>
}
