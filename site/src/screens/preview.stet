// The chosen poster, and the controls that choose it.
import icons { Icon }
import ../batch/batch { Printed }
import ../batch/differences
import ../rules/lists { distinct }
import ../rules/poster { Poster }
import ../sheet/sheet { Sheet }
import ../state/desk
import ../state/printing

pub view PosterPicker() {
  live directions = distinct(desk.posters.map(poster => poster.place.direction))

  <div class="picker">
    <button
      class="icon"
      aria-label="Previous poster"
      disabled={desk.poster_at == 0}
      on.click={desk.choose_poster(desk.poster_at - 1)}
    >
      <Icon name={icons.chevron_left}/>
    </button>
    <select aria-label="Poster" value={desk.poster_at} on.change={desk.choose_poster(value)}>
      for direction in @directions {
        <optgroup label="Direction {direction}">
          for at, poster in desk.posters if poster.place.direction == direction key at {
            <option value="{at}">"{poster.place.stop} → {direction}"</option>
          }
        </optgroup>
      }
    </select>
    <button
      class="icon"
      aria-label="Next poster"
      disabled={desk.poster_at + 1 >= desk.posters.size}
      on.click={desk.choose_poster(desk.poster_at + 1)}
    >
      <Icon name={icons.chevron_right}/>
    </button>
    <span class="muted count">"{desk.poster_at + 1} of {desk.posters.size}"</span>
  </div>
}

pub view Preview(poster: Poster) {
  live fresh = match last_printed(poster) {
    some(before) => differences.fresh(before.poster, poster)
    none => Set()
  }

  <Framed>
    <Sheet
      poster={poster}
      heading={desk.line.heading}
      valid_from={desk.line.valid_from}
      fresh={@fresh}
    />
  </Framed>
}

pub view Framed(children: view()) {
  <div class="preview" class.incomplete={not desk.mistakes.is_empty()}>
    children()
    if not desk.mistakes.is_empty() {
      <p class="stamp">"Incomplete until the mistakes are mended"</p>
    }
  </div>
}

fn last_printed(poster: Poster) -> Printed? {
  if not printing.is_ready { return none }
  printing.batch.latest(poster.place)
}

pub view SinceLastBatch(poster: Poster) {
  <div class="since">
    if last_printed(poster) is some(before) {
      changes = differences.describe(before, Printed { heading: desk.line.heading, poster })
      if changes.is_empty() {
        <p class="muted">"It's the same as in the last batch."</p>
      } else {
        <p><span class="badge warning">"Changed since the last batch"</span></p>
        for i, change in changes key i { <p>{change}</p> }
      }
    } else if printing.is_ready {
      <p class="muted">"It hasn't been printed yet."</p>
    }
  </div>
}

pub view NoPosters() {
  <div class="empty">
    <Icon name={icons.signpost}/>
    <h2>"No posters yet"</h2>
    if desk.mistakes.is_empty() {
      <p>"They appear as soon as a route has its running times and a start time."</p>
    } else {
      <p>"They'll appear once the timetable's mistakes are mended."</p>
    }
  </div>
}
