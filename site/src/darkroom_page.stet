// The darkroom's work, in one list for each kind, since screens are washed, coated and exposed in
// batches.
import icons { Icon }
import ../../src/account
import ../../src/board { JobColor }
import ../../src/screens
import ./dates
import ./frames { ColorFrame }
import ./layout { Shell }
import ./outlook
import ./step_button { NextStepButton }
import ./take_button { TakeButtons }
import ./wash_list { Destination, WashList }

view DarkroomPage() at "/darkroom" in Shell {
  live current = await Server.board.overview()
  live overview = outlook.board_on(@current, dates.today)
  live rack = await Server.screens.list()
  live actions = await Server.account.my_actions()
  live colors = @overview.cards.flat_map(card => card.colors)

  <title>"Darkroom"</title>
  <main class="flow darkroom">
    <header>
      <hgroup>
        <h1>"Darkroom"</h1>
        <p>
          "Each list has the earliest job first. Take a screen before you work on it, so that nobody else can."
        </p>
      </hgroup>
    </header>
    <div class="queues">
      <WashList shortfalls={@overview.shortfalls} cards={@overview.cards}/>
      <Queue
        id="take"
        title="Take"
        colors={@colors.filter(it => it.progress is :to_take | :to_reuse)}
      >
        view icon() { <Icon name={icons.hand}/> }
        view buttons(color) {
          if @actions.has(:work_screens) { <TakeButtons color={color} rack={@rack}/> }
        }
      </Queue>
      <Queue id="coat" title="Coat" colors={@colors.filter(it => it.progress is :to_coat)}>
        view icon() { <Icon name={icons.paint_roller}/> }
      </Queue>
      <Queue id="expose" title="Expose" colors={@colors.filter(it => it.progress is :to_expose)}>
        view icon() { <Icon name={icons.sun}/> }
      </Queue>
    </div>
  </main>
}

view Queue(
  title: Str,
  colors: [JobColor],
  icon: view(),
  buttons: view(JobColor) = NextStep,
  ...section,
) {
  <section class="panel" aria-label={title} ...>
    <h2>icon() {title} <span class="badge">"{colors.size}"</span></h2>
    if colors.is_empty() {
      <p class="muted">"There's nothing to {title.lower_ascii()}."</p>
    }
    for color in colors {
      <div class="chore">
        <ColorFrame color={color}/>
        <Destination color={color}/>
        buttons(color)
      </div>
    }
  </section>
}

view NextStep(color: JobColor) {
  if color.screen is some(screen) { <NextStepButton screen={screen}/> }
}
