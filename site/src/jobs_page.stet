// Every job, open or not.
import locale
import extra/data_table { DataTable, FilterOption, Query }
import ../../share/orders { Status }
import ../../src/account
import ../../src/job_search
import ./frames { InkDot }
import ./job_controls { NewJobLink }
import ./layout { Shell }

view JobsPage(
  edit search: Text = "",
  edit filter: Text = "",
  edit sort: Text = "",
  edit page: Int = 1,
  edit page_size: Int = 25,
) at "/jobs" in Shell {
  live found = await Server.job_search.find(Query {
    search: @search,
    filter: @filter,
    sort: @sort,
    page: @page,
    page_size: @page_size,
  })

  live actions = await Server.account.my_actions()
  live query = Query {
    search: @search,
    filter: @filter,
    sort: @sort,
    page: @page,
    page_size: @page_size,
  }

  live table = data_table.table(
    @found.rows,
    job => "{job.number}",
    columns(),
    @query,
    default_sort: "-date",
    server_total: @found.total,
    is_loading: @found.query != @query,
    on.query: (@search, @filter, @sort, @page, @page_size) = value.parts(),
  )

  <title>"Jobs"</title>
  <main class="flow">
    <header>
      <hgroup>
        <h1>"Jobs"</h1><p>"Past ones stay here, for when a customer orders again."</p>
      </hgroup>
      if @actions.has(:manage_jobs) { <NewJobLink/> }
    </header>
    <DataTable table={@table} label="Jobs" empty="There are no jobs yet.">
      view cell(job, field) {
        match field {
          "name" => <a class="row-link" href="/jobs/{job.number}">{job.name}</a>
          "date" => "{locale.date(job.date)}"
          "number" => "#{job.number}"
          "inks" => <span role="img" aria-label="{job.swatches.size.with_noun("color", "colors")}">
            for i, swatch in job.swatches key i { <InkDot swatch={swatch}/> }
          </span>
          "status" => <span class="badge" class.primary={job.status is :open}>
            {job.status.label}
          </span>
          else => "{@table.cell_text(job, field)}"
        }
      }
    </DataTable>
  </main>
}

fn columns() -> List<data_table.Column> {
  statuses = Status.all.map(status => FilterOption { value: status.name, label: status.label })
  [
    data_table.column("name", "Job", cell_class: "wrap"),
    data_table.column("customer", "Customer", cell_class: "wrap"),
    data_table.column("date", "Print date"),
    data_table.column("inks", "Colors", has_data: false),
    data_table.column("status", "Status", options: statuses, cell_class: "card-top"),
    data_table.column("number", "Number"),
  ]
}
