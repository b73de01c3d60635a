// Every service, in a table to search, filter and sort.
import fields
import icons { Icon }
import locale
import extra/data_table { DataTable, FilterOption }
import ../../share/question { Question }
import ../../share/service { Kind, Service }
import ../../src/account
import ../../src/services
import ./layout { Shell }
import ./samples_notice { SamplesNotice }
import ./service_facts { OpeningTimes, SampleBadge }
import ./words

data Row {
  id: Text,
  name: Text,
  address: Text,
  kind: Kind,
  who: Text,
  checked_at: Moment,
  is_flagged: Bool,
  is_sample: Bool,
}

Row is fields.Fields

fn Row.new(service: Service, questions: [Question]) -> Row {
  details = service.details
  Row {
    id: service.id,
    name: details.name,
    address: details.address,
    kind: details.kind,
    who: words.who_may_come(details.conditions, questions),
    checked_at: service.checked_at,
    is_sample: service.is_sample,
    is_flagged: not service.warnings.is_empty(),
  }
}

view DirectoryScreen() at "/services" in Shell {
  live directory = await Server.services.directory()
  live is_coordinator = await Server.account.is_coordinator()
  live rows = @directory.services.map(service => Row(service, @directory.questions))
  live schedules = Map.of(@directory.services, it => (it.id, it.details.schedule))
  live kinds = Kind.all.map(kind => FilterOption { value: kind.name, label: kind.label })
  live columns = [
    data_table.column("name", "Service", cell_class: "wrap", also_shows: ["address"]),
    data_table.column("kind", "Kind", options: @kinds),
    data_table.column("open", "Open", has_data: false),
    data_table.column("who", "For", cell_class: "wrap"),
    data_table.column("checked_at", "Checked"),
  ]
  live table = data_table.table(@rows, row => row.id, @columns, default_sort: "name")

  <title>"Directory"</title>
  <header>
    <hgroup>
      <h1>"Directory"</h1>
      <p>"Every outside service that we send guests to."</p>
    </hgroup>
    if @is_coordinator {
      <a class="button primary" href="/services/new"><Icon name={icons.plus}/>"New service"</a>
    }
  </header>
  <SamplesNotice services={@directory.services} is_coordinator={@is_coordinator}/>
  <DataTable table={@table} label="Services" empty="There are no services yet.">
    view cell(row, field) {
      match field {
        "name" => <NameCell row={row}/>
        "kind" => "{row.kind.label}"
        "open" => if @schedules.get(row.id) is some(schedule) {
          <div><OpeningTimes schedule={schedule}/></div>
        }
        "checked_at" => "{locale.moment_date(row.checked_at)}"
        else => "{@table.cell_text(row, field)}"
      }
    }
  </DataTable>
}

view NameCell(row: Row) {
  <div class="service-name">
    <a class="row-link" href="/services/{row.id}">{row.name}</a>
    if row.is_sample { <SampleBadge/> }
    if row.is_flagged { " " <span class="badge warning">"Flagged"</span> }
    <small class="under muted">{row.address}</small>
  </div>
}
