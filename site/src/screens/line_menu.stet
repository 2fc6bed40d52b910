// Switching between lines, and adding, changing and deleting them.
import icons { Icon }
import page
import widgets/dialog
import widgets/menus
import ../example/example
import ../input/source { Source }
import ../sheet/heading { Heading }
import ../sheet/wording
import ../state/desk
import ../state/line { Line }
import ../state/printing
import ./editor
import ./line_details { LineDetails }
import ./line_files { FileButtons }
import ./screen

// The id of the line whose details are open. A new line has one before it's saved.
var editing: Text? = none

pub view LineMenu() {
  <div class="row line-menu">
    <FileButtons/>
    <button class="ghost" aria-label="Line details" on.click={@editing = desk.line_id}>
      <Icon name={icons.pencil}/>
      <span class="wide-only">"Line details"</span>
    </button>
    <menus.Menu id="lines">
      view label() {
        "Line {desk.line.heading.number}"
        <Icon name={icons.chevron_down}/>
      }
      for id, line in desk.lines key id {
        <menus.RadioItem checked={id == desk.line_id} on.click={desk.open_line(id)}>
          {title_of(line)}
        </menus.RadioItem>
      }
      <hr/>
      <menus.MenuItem on.click={@editing = page.uuid()}>"New line…"</menus.MenuItem>
      <menus.MenuItem on.click={desk.save_line(page.uuid(), example.line())}>
        "Add a copy of the example"
      </menus.MenuItem>
      <hr/>
      <menus.MenuItem
        disabled={desk.lines.size == 1}
        on.click={ask_to_delete(desk.line_id, desk.line)}
      >
        "Delete this line…"
      </menus.MenuItem>
    </menus.Menu>
  </div>
  if @editing is some(id) {
    <LineDetails
      title={if desk.lines.has(id) { "Line details" } else { "New line" }}
      line={desk.lines.get(id) else blank_like(desk.line)}
      on.save={save(id, value)}
      on.close={@editing = none}
    />
  }
}

fn title_of(line: Line) -> Text {
  day = line.valid_from else return "Line {line.heading.number}"
  "Line {line.heading.number}, from {wording.Language.english.date(day)}"
}

// A company's lines have the same operator, language and service day.
fn blank_like(line: Line) -> Line {
  Line {
    heading: Heading { ..line.heading, number: "" },
    source: Source { notes: "", day_start: line.source.day_start },
  }
}

fn save(id: Str, line: Line) {
  if not desk.lines.has(id) {
    screen.show(:timetable)
    editor.go_to(:routes, 1)
  }

  desk.save_line(id, line)
  @editing = none
}

action ask_to_delete(id: Text, line: Line) {
  skip if running

  is_sure = await dialog.confirm(
    "Delete line {line.heading.number}?",
    detail: "Its timetable and the record of its printed posters will be gone for good.",
    accept: "Delete",
    is_destructive: true,
  )

  if not is_sure { return }
  desk.delete_line(id)
  if not desk.lines.has(id) { printing.forget(id) }
}
