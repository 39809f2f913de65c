// The darkroom's work, in one list for each kind, since screens are washed, coated and exposed in
// batches.
import icons { Icon }
import ../../share/work_lists { WorkList }
import ../../src/account
import ../../src/board { JobColor }
import ../../src/screens
import ./dates
import ./frames { Frame }
import ./layout { Shell }
import ./list_watch { ListWatch }
import ./outlook
import ./step_button { ListButton }
import ./take_button { TakeButtons }
import ./wash_list { Destination, WashList }

view DarkroomPage() at "/darkroom" in Shell {
  live current = await Server.board.overview()
  live ahead = outlook.board_on(@current, dates.today)
  live rack = await Server.screens.list()
  live actions = await Server.account.my_actions()
  live colors = @current.cards.flat_map(card => card.colors)

  <title>"Darkroom"</title>
  <ListWatch cards={@current.cards} rack={@rack}/>
  <main class="flow darkroom">
    <header>
      <hgroup>
        <h1>"Darkroom"</h1>
        <p>
          "Each list has the earliest job first. Take a screen before you work on it. Until it's exposed, it can still be moved to an earlier job."
        </p>
      </hgroup>
    </header>
    <div class="queues">
      <WashList meshes={@ahead.meshes} cards={@current.cards}/>
      <Queue
        id="take"
        title="Take"
        colors={@colors.filter(it => it.progress is :to_take | :to_reuse)}
      >
        view icon() { <Icon name={icons.hand}/> }
        view buttons(color) {
          if @actions.has(:work_screens) { <TakeButtons color={color} rack={@rack}/> }
        }
      </Queue>
      <Queue id="coat" title="Coat" colors={@colors.filter(it => it.progress is :to_coat)}>
        view icon() { <Icon name={icons.paint_roller}/> }
        view buttons(color) { <StepFor list={:coat} color={color}/> }
      </Queue>
      <Queue id="expose" title="Expose" colors={@colors.filter(it => it.progress is :to_expose)}>
        view icon() { <Icon name={icons.sun}/> }
        view buttons(color) { <StepFor list={:expose} color={color}/> }
      </Queue>
    </div>
  </main>
}

view Queue(title: Str, colors: [JobColor], icon: view(), buttons: view(JobColor), ...section) {
  <section class="panel" aria-label={title} ...>
    <h2>icon() {title} <span class="badge">"{colors.size}"</span></h2>
    if colors.is_empty() {
      <p class="muted">"There's nothing to {title.lower_ascii()}."</p>
    }
    for color in colors {
      screen = color.screen else continue
      <div class="chore">
        <Frame screen={screen} is_offered={not screen.is_taken}/>
        <Destination color={color}/>
        buttons(color)
      </div>
    }
  </section>
}

// Any change to one of these screens stops the whole list, so its button starts afresh, and doesn't
// stop the worker a second time.
view StepFor(list: WorkList, color: JobColor) {
  if color.screen is some(screen) {
    <ListButton key={screen.version} list={list} screen={screen}/>
  }
}
