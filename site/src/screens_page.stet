// Every screen in the shop.
import fields
import extra/data_table { DataTable }
import ../../src/screens
import ./layout { Shell }

data Row { number: Int, mesh: Int, stage: Text }

Row is fields.Fields

view ScreensPage() at "/" in Shell {
  live rack = await Server.screens.list()
  live rows = @rack.map(it => Row { number: it.number, mesh: it.mesh, stage: it.stage.label })
  live columns = [
    data_table.column("number", "Screen"),
    data_table.column("mesh", "Mesh"),
    data_table.column("stage", "Stage"),
  ]
  live table = data_table.table(@rows, screen => "{screen.number}", @columns)

  <title>"Screens"</title>
  <main class="flow">
    <h1>"Screens"</h1>
    <DataTable table={@table} label="Screens" empty="There are no screens yet."/>
  </main>
}
