// What the printer gets. None of it shows on the screen.
import ../batch/job { Job }
import ../sheet/sheet { Sheet }
import ../state/printing

pub view Paper() {
  // A Job's text had no mistake, and there's no other way onto the paper.
  claim never uses Sheet except [Sheets]

  <div class="for-printer">
    if printing.on_paper is some(job) {
      <Sheets job={job}/>
    } else {
      <p>"There are no posters to print until the timetable is complete."</p>
    }
  </div>
}

view Sheets(job: Job) {
  for poster in job.posters key poster.place {
    <Sheet poster={poster} heading={job.heading} valid_from={job.valid_from}/>
  }
}
