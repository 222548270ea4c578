// A table of jobs: all of them for a manager, and their own for a performer.
import extra/data_table { DataTable, FilterOption, Query }
import widgets/tabs
import ../../share/scoring { Kind }
import ../../src/job { Stage }
import ../../src/job_list { JobRow, Period }
import ./job_parts { KindLabel, StageBadge, stage_label }
import ./layout { Shell }
import ./words

view JobsScreen(
  edit period: Period = :upcoming,
  edit search: Text = "",
  edit filter: Text = "",
  edit sort: Text = "",
  edit page: Int = 1,
  edit page_size: Int = 25,
) at "/jobs" in Shell {
  live query = Query {
    search: @search,
    filter: @filter,
    sort: @sort,
    page: @page,
    page_size: @page_size,
  }

  live found = await Server.job_list.find(@period, Query {
    search: @search,
    filter: @filter,
    sort: @sort,
    page: @page,
    page_size: @page_size,
  })

  live table = data_table.table(
    @found.rows,
    row => row.id,
    columns(),
    @query,
    default_sort: if @period == :upcoming { "date" } else { "-date" },
    server_total: @found.total,
    is_loading: @found.query != @query,
    on.query: (@search, @filter, @sort, @page, @page_size) = value.parts(),
  )

  <title>"Jobs"</title>
  <h1>"Jobs"</h1>
  <tabs.Tabs
    id="period"
    aria-label="Period"
    items={Period.all}
    selected={@period}
    on.select={(@period, @page) = (value, 1)}
  >
    view label(choice) {
      if choice == :upcoming { "Upcoming" } else { "Past" }
    }
  </tabs.Tabs>
  <tabs.Panel id="period">
    <DataTable table={@table} label="Jobs" empty="There are no jobs here yet." cell={JobCell}/>
  </tabs.Panel>
}

fn columns() -> List<data_table.Column> {
  kinds = Kind.all.map(kind => FilterOption { value: kind.name, label: kind.label })
  stages = Stage.all.map(stage => FilterOption { value: stage.name, label: stage_label(stage) })
  [
    data_table.column("title", "Job", sortable: false, cell_class: "wrap"),
    data_table.column("date", "Date"),
    data_table.column("performer", "Performer", sortable: false, cell_class: "name"),
    data_table.column("manager", "Manager", sortable: false, cell_class: "name"),
    data_table.column("kind", "Kind", sortable: false, options: kinds),
    data_table.column("points", "Points"),
    data_table.column("stage", "Status", sortable: false, options: stages, cell_class: "card-top"),
  ]
}

view JobCell(row: JobRow, field: Text) {
  match field {
    "title" => <a class="row-link" href="/jobs/{row.id}">{row.title}</a>
    "date" => "{words.full_day(row.date)}"
    "performer" => "{row.performer}"
    "manager" => "{row.manager}"
    "kind" => <KindLabel kind={row.kind}/>
    "points" => "{row.points}"
    else => <StageBadge stage={row.stage}/>
  }
}
