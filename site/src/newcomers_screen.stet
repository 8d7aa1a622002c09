// Every newcomer, in a table to search and sort.
import fields
import icons { Icon }
import locale
import unicode
import extra/data_table
import ../../src/newcomers
import ../../src/people { Person, Stage }
import ./layout { Shell }
import ./membership_parts { StageBadge, stage_label }
import ./person_parts { WishPills }

// What the table searches and sorts by.
data Line {
  id: Text,
  name: Text,
  contact: Text,
  wishes: Text,
  met: Int,
  stage: Stage,
  recorded: Moment,
}

Line is fields.Fields

fn Line.new(person: Person) -> Line {
  Line {
    id: person.id,
    name: unicode.trim(person.name),
    contact: "{person.email.map(it => "{it}") else ""} {person.phone else ""}",
    wishes: person.wishes.map(wish => wish.target.name).join(", "),
    met: person.wishes.count(wish => wish.met_at is not none),
    stage: person.stage,
    recorded: person.recorded_at,
  }
}

view NewcomersScreen(
  edit search: Text = "",
  edit filter: Text = "",
  edit sort: Text = "",
  edit page: Int = 1,
  edit page_size: Int = 25,
) at "/newcomers" in Shell {
  live everyone = await Server.newcomers.list()
  live by_id = Map.of(@everyone, person => (person.id, person))
  live stages =
    Stage.all.map(it => data_table.FilterOption { value: it.name, label: stage_label(it) })
  live columns = [
    data_table.column("name", "Name", also_shows: ["contact"]),
    data_table.column("wishes", "Wishes", sortable: false, cell_class: "wrap"),
    data_table.column("met", "Met", cell_class: "wide-only", searchable: false),
    data_table.column("stage", "Stage", options: @stages, cell_class: "card-top"),
    data_table.column("recorded", "Recorded", cell_class: "wide-only", searchable: false),
  ]
  live query = data_table.Query {
    search: @search,
    filter: @filter,
    sort: @sort,
    page: @page,
    page_size: @page_size,
  }

  live table = data_table.table(
    @everyone.map(person => Line(person)),
    line => line.id,
    @columns,
    @query,
    default_sort: "-recorded",
    on.query: (@search, @filter, @sort, @page, @page_size) = value.parts(),
  )

  <title>"Newcomers"</title>
  <header>
    <h1>"Newcomers"</h1>
    <a class="button primary" href="/record"><Icon name={icons.plus}/>"Record a newcomer"</a>
  </header>
  <data_table.DataTable table={@table} label="Newcomers" empty="Nobody has been recorded yet.">
    view cell(line, field) {
      person = @by_id.get(line.id) else return
      match field {
        "name" => <a class="row-link" href="/newcomers/{line.id}">{line.name}</a>
        "wishes" => <WishPills wishes={person.wishes}/>
        "met" => <span class="met">"{line.met} of {person.wishes.size}"</span>
        "stage" => <StageBadge stage={line.stage}/>
        "recorded" => "{locale.moment_date(line.recorded)}"
        else => "{@table.cell_text(line, field)}"
      }
    }
  </data_table.DataTable>
}
