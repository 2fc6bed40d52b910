// The texts that the clerk pastes, with their mistakes.
import icons { Icon }
import extra/code_view
import widgets/tabs
import ../input/pieces { Mistake }
import ../input/source { Part }
import ../state/desk
import ./help { Help }

var open_part = Part.trips

pub view Editor() {
  live text = desk.line.source.text_of(@open_part)

  <section id="editor" class="editor" aria-label="Timetable">
    <tabs.Tabs
      id="parts"
      aria-label="What to paste"
      items={Part.all}
      selected={@open_part}
      on.select={@open_part = value}
    >
      view label(part) {
        count = desk.mistakes.count(mistake => mistake.0 == part)
        {part.title}
        if count > 0 { " " <span class="badge danger">"{count}"</span> }
      }
    </tabs.Tabs>
    <tabs.Panel id="parts" class="part">
      <PartField key={(desk.line_id, @open_part)} part={@open_part} text={@text}/>
    </tabs.Panel>
    <Verdict/>
    <Help key={(desk.line_id, @open_part)} part={@open_part} is_blank={@text.is_blank()}/>
  </section>
}

view PartField(part: Part, text: Str) {
  var typed: Text = text
  live marks = desk.mistakes.filter(mistake => mistake.0 == part).filter_map(it => mark_for(it.1))

  // Another tab may change the text.
  task follow {
    restart on text

    @typed = text
  }

  <code_view.CodeField
    id="part-text"
    aria-label="Text of the {part.title.lower_ascii()}"
    value={edit @typed}
    marks={@marks}
    on.input={desk.set_text(part, @typed)}
  />
}

fn mark_for(mistake: Mistake) -> code_view.Mark? {
  piece = try mistake.piece
  code_view.Mark { line: piece.line, start: piece.start, end: piece.end() }
}

// Opens a part with the caret at the start of one of its lines, which count from 1.
pub fn go_to(part: Part, line_number: Int) {
  @open_part = part
  lines = desk.line.source.text_of(part).split_inclusive('\n')
  before = lines.first_items(line_number - 1).map(line => "{line}").join("")
  Window.focus("part-text")
  Window.place_caret("part-text", before)
  Window.scroll_to_row("editor", "{min(line_number, lines.size)}", -80.0)
}

const most_mistakes_shown = 20

view Verdict() {
  live routes = desk.reading.timetable.routes

  <div class="verdict" role="status">
    if not desk.mistakes.is_empty() {
      <ul class="mistakes">
        for i, (part, mistake) in desk.mistakes.first_items(most_mistakes_shown) key i {
          <MistakeRow part={part} mistake={mistake}/>
        }
        if desk.mistakes.size > most_mistakes_shown {
          <li>"…and {desk.mistakes.size - most_mistakes_shown} more."</li>
        }
      </ul>
    } else if desk.posters.is_empty() {
      <p>"Begin with the routes, then their running times, and then the start times."</p>
    } else {
      <p class="all-well">
        <Icon name={icons.circle_check}/>
        "No mistakes. {@routes.size.with_noun("route", "routes")} and {desk.posters.size.with_noun("poster", "posters")}."
      </p>
    }
  </div>
}

view MistakeRow(part: Part, mistake: Mistake) {
  <li>
    <button class="link" on.click={go_to(part, mistake.piece?.line else Int.max_value())}>
      {part.title}
      if mistake.piece is some(piece) { ", line {piece.line}" }
    </button>
    " {mistake.message}"
  </li>
}
