// Every screen in the shop.
import fields
import icons { Icon }
import extra/data_table { DataTable, FilterOption }
import ../../share/stages { Stage }
import ../../src/account
import ../../src/screens { Rack }
import ../../src/shown_screens { Intention, ShownScreen }
import ./add_screens { AddScreens }
import ./frames { StageName }
import ./layout { Shell }
import ./step_button { NextStepButton }
import ./words

view ScreensPage() at "/screens" in Shell {
  live rack = await Server.screens.list()
  live actions = await Server.account.my_actions()
  var is_adding = false

  <title>"Screens"</title>
  <main class="flow">
    <header>
      <h1>"Screens"</h1>
      if @actions.has(:work_screens) {
        <button class="primary" on.click={@is_adding = true}>
          <Icon name={icons.plus}/>"Add screens"
        </button>
      }
    </header>
    <dl class="stats">
      for stage in Stage.all key stage {
        <div>
          <dt><StageName stage={stage}/></dt>
          <dd>"{@rack.screens.count(screen => screen.stage == stage)}"</dd>
        </div>
      }
    </dl>
    <ScreenTable rack={@rack}/>
    if @is_adding {
      <AddScreens
        next_number={(@rack.screens.last()?.number else 0) + 1}
        on.close={@is_adding = false}
      />
    }
  </main>
}

// The table sorts and searches by these fields.
data Row { number: Int, mesh: Int, stage: Text, job: Text, hold: Text }

Row is fields.Fields

fn row_for(screen: ShownScreen, intention: Intention?) -> Row {
  Row {
    number: screen.number,
    mesh: screen.mesh,
    stage: screen.stage.label,
    job: intention?.label else job_of(screen),
    hold: words.hold_on(screen) else "",
  }
}

fn job_of(screen: ShownScreen) -> Text {
  purpose = screen.purpose else return ""
  if screen.is_taken { purpose.label } else { "Used for {purpose.label}" }
}

view ScreenTable(rack: Rack) {
  live rows = rack.screens.map(screen => row_for(screen, rack.intentions.get(screen.number)))
  live meshes = Set.of(@rows.map(row => row.mesh)).keys().sorted()
  live columns = [
    data_table.column("number", "Screen", width: 100),
    data_table.column(
      "mesh",
      "Mesh",
      options: @meshes.map(it => FilterOption { value: "{it}", label: "{it}" }),
      width: 100,
    ),
    data_table.column("stage", "Stage", filter: true),
    data_table.column("job", "Job", cell_class: "wrap", also_shows: ["hold"]),
    data_table.actions_column("Next step", width: 150),
  ]
  live table = data_table.table(@rows, row => "{row.number}", @columns, default_sort: "number")

  <DataTable table={@table} label="Screens" empty="There are no screens yet.">
    view cell(row, field) {
      screen = rack.screens.first_where(it => it.number == row.number) else return
      match field {
        "number" => <a
          class="row-link"
          href="/screens/{row.number}"
          aria-label="Screen {row.number}"
        >
          "{row.number}"
        </a>
        "stage" => <StageName stage={screen.stage}/>
        "job" => {
          {row.job}
          if not row.hold.is_empty() { <div class="warning">{row.hold}</div> }
        }
        "actions" => <NextStepButton
          screen={screen}
          intention={rack.intentions.get(screen.number)}
        />
        else => "{@table.cell_text(row, field)}"
      }
    }
  </DataTable>
}
