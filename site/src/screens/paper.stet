// What the printer gets. None of it shows on the screen.
import ../sheet/sheet { Sheet }
import ../state/desk
import ../state/printing

// Outside a batch, the browser's own Print gives the poster that's being looked at.
pub view Paper() {
  <div class="for-printer">
    if printing.job is some(job) {
      for poster in job.posters key poster.place {
        <Sheet poster={poster} heading={job.heading} valid_from={job.valid_from}/>
      }
    } else if desk.mistakes.is_empty() and desk.poster is some(poster) {
      <Sheet poster={poster} heading={desk.line.heading} valid_from={desk.line.valid_from}/>
    } else {
      <p>"There are no posters to print until the timetable is complete."</p>
    }
  </div>
}
