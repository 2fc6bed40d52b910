// The form for what a line has besides its four texts.
import time
import widgets/dialog
import ../input/source { Source }
import ../rules/clock { DayStart }
import ../sheet/heading { Heading }
import ../sheet/wording { Language }
import ../state/line { Line }

pub view LineDetails(title: Str, line: Line, on.save: Line, on.close) {
  var number: Text = line.heading.number
  var operator: Text = line.heading.operator
  var language = line.heading.language
  var valid_from: time.Date? = line.valid_from
  var day_start: DayStart = line.source.day_start

  fn save() {
    on.save(Line {
      heading: Heading { number: @number.trim(), operator: @operator.trim(), language: @language },
      valid_from: @valid_from,
      source: Source { ..line.source, day_start: @day_start },
    })
  }

  <dialog.Dialog aria-label={title} on.close={on.close()}>
    <form on.submit={save()}>
      <h2>{title}</h2>
      <label>"Line number" <input autofocus maxlength="5" value={edit @number}/></label>
      <label>"Valid from" <input type="date" value={edit @valid_from}/></label>
      <label>
        "Language of the posters"
        <select value={edit @language}>
          for choice in Language.all { <option value={choice.name}>{choice.title}</option> }
        </select>
      </label>
      <label>"Operator" <input maxlength="80" value={edit @operator}/></label>
      <label>
        "The service day begins at"
        <select value={edit @day_start}>
          for hour in 0..24 { <option value="{hour}">"{hour}:00"</option> }
        </select>
        <small>"A start time that's earlier than this is a night run at the end of its day."</small>
      </label>
      <footer>
        <button type="button" on.click={on.close()}>"Cancel"</button>
        <button class="primary" disabled={@number.is_blank()}>"Save"</button>
      </footer>
    </form>
  </dialog.Dialog>
}
