// A table of what has to be done at each stop.
import fields
import extra/data_table
import ../batch/batch { Batch, Printed }
import ../batch/differences
import ../rules/departures { Place }
import ../rules/poster { Poster }
import ../sheet/heading { Heading }
import ../state/desk
import ../state/printing
import ./screen

table State | title: Str  | tone: Literal {
  withdrawn | "Take down" | "danger"
  new       | "New"       | "success"
  changed   | "Changed"   | "warning"
  unchanged | "Unchanged" | "muted"
}

data Errand { stop: Text, direction: Text, state: State, changes: List<Text> }
pub Errand is fields.Fields

fn Errand.place(self) -> Place { Place { direction: @direction, stop: @stop } }

fn errand_at(place: Place, state: State, changes: [Text]) -> Errand {
  Errand { stop: place.stop, direction: place.direction, state, changes: changes.list() }
}

fn errand_for(poster: Poster, heading: Heading, batch: Batch) -> Errand {
  match batch.status(heading, poster) {
    :new => errand_at(poster.place, :new, ["It hasn't been printed before."])
    :unchanged => errand_at(poster.place, :unchanged, [])
    :changed => {
      before = batch.latest(poster.place) else panic("a changed poster has an earlier one")
      errand_at(poster.place, :changed, differences.describe(before, Printed { heading, poster }))
    }
  }
}

fn posters_for(errands: [Errand]) -> List<Poster> {
  desk.posters.filter(poster => errands.any(errand => errand.place() == poster.place))
}

pub view ChangeList() {
  var shows_unchanged = false
  live listed = if @shows_unchanged { desk.posters } else { printing.due }
  live errands = printing.withdrawn.map(place => errand_at(place, :withdrawn, [
    "Nothing leaves here any more.",
  ])) + @listed.map(poster => errand_for(poster, desk.line.heading, printing.batch))
  live columns = [
    data_table.column("stop", "Stop", width: 200, cell_class: "wrap"),
    data_table.column("direction", "Direction", width: 180, cell_class: "wrap"),
    data_table.column("state", "Status", width: 120),
    data_table.column("changes", "What changed", sortable: false, cell_class: "wrap"),
    data_table.actions_column("Action", width: 130),
  ]
  live table = data_table.table(
    @errands,
    errand => "{errand.direction}\n{errand.stop}",
    @columns,
    is_paged: false,
    selectable: true,
  )
  live ticked = posters_for(@table.selected_rows())

  <div class="row screen-only list-controls">
    <label>
      <input type="checkbox" role="switch" checked={edit @shows_unchanged}/>
      "Show unchanged posters"
    </label>
    if not @ticked.is_empty() {
      <button class="small end" on.click={printing.print(@ticked.map(poster => poster.place))}>
        "Print {@ticked.size} ticked"
      </button>
    }
  </div>
  <data_table.Table
    table={@table}
    label="Posters"
    empty="Nothing has changed since the last batch."
  >
    view cell(errand, field) {
      match field {
        "state" => <span class="badge {errand.state.tone}">{errand.state.title}</span>
        "changes" => for i, change in errand.changes key i { <div class="change">{change}</div> }
        "actions" => <RowButton errand={errand}/>
        else => "{@table.cell_text(errand, field)}"
      }
    }
  </data_table.Table>
  <p class="muted screen-only">"A new “valid from” date alone doesn't count as a change."</p>
}

view RowButton(errand: Errand) {
  live name = "{errand.stop} → {errand.direction}"

  fn look() {
    desk.choose_poster(
      desk.posters.find_where(poster => poster.place == errand.place()) else return
    )
    screen.show(:timetable)
  }

  if errand.state == :withdrawn {
    <button
      class="small screen-only"
      aria-label="Taken down at {@name}"
      on.click={printing.take_down(errand.place())}
    >
      "Taken down"
    </button>
  } else {
    <button class="small ghost screen-only" aria-label="Look at {@name}" on.click={look()}>
      "Look"
    </button>
  }
}
