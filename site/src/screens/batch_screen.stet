// The posters that have changed since the last batch, and the buttons that print them.
import icons { Icon }
import ../sheet/wording { Language }
import ../state/desk
import ../state/printing
import ./change_list { ChangeList }
import ./preview { NoPosters }
import ./screen

pub view BatchScreen() {
  <div class="batch">
    if not desk.mistakes.is_empty() {
      <div class="empty">
        <Icon name={icons.triangle_alert}/>
        <h2>"The timetable has {desk.mistakes.size.with_noun("mistake", "mistakes")}"</h2>
        <p>"Some trips could be missing from the posters, so nothing can be printed yet."</p>
        <button class="primary" on.click={screen.show(:timetable)}>"Go to the timetable"</button>
      </div>
    } else if desk.posters.is_empty() and printing.withdrawn.is_empty() {
      <NoPosters/>
    } else if printing.is_ready {
      <Summary/>
      <ChangeList/>
    }
  </div>
}

view Summary() {
  <header>
    <hgroup>
      <h2>{headline(printing.due.size, printing.withdrawn.size)}</h2>
      <p>
        "Line {desk.line.heading.number} has {desk.posters.size.with_noun("poster", "posters")}. "
        match printing.batch.last_printed_on {
          some(day) => "The last batch was printed on {Language.english.date(day)}."
          none => if not printing.is_unreadable { "None has been printed yet." }
        }
      </p>
    </hgroup>
    <div class="row screen-only">
      <button class="ghost" on.click={Window.print()}>"Print this list"</button>
      <button
        disabled={desk.posters.is_empty()}
        on.click={printing.print(desk.posters.map(poster => poster.place))}
      >
        "Print all"
      </button>
      if not printing.due.is_empty() {
        <button class="primary" on.click={printing.print(printing.due.map(poster => poster.place))}>
          <Icon name={icons.printer}/>
          "Print {printing.due.size.with_noun("poster", "posters")}"
        </button>
      }
    </div>
  </header>
}

fn headline(due: Int, withdrawn: Int) -> Text {
  match (due, withdrawn) {
    (0, 0) => "Every poster is up to date"
    (_, 0) => "{due.with_noun("poster", "posters")} to print"
    (0, _) => "{withdrawn.with_noun("poster", "posters")} to take down"
    else => "{due.with_noun("poster", "posters")} to print, and {withdrawn} to take down"
  }
}
