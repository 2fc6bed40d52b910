// The pasted texts beside the poster that they make.
import viewport
import extra/panes { Pane, Panes }
import ../state/desk
import ./editor { Editor }
import ./preview { NoPosters, PosterPicker, Preview, SinceLastBatch }

const layout = [
  Pane { label: "Timetable", size: 560, least: 360 },
  Pane { label: "Poster", least: 420 },
]

// This is the width at which style.css stops stacking things.
const least_wide_window = 960

pub view TimetableScreen() {
  if viewport.width >= least_wide_window {
    <Panes panes={layout}>
      view pane(index) {
        if index == 0 { <Editor/> } else { <Result/> }
      }
    </Panes>
  } else {
    <Editor/>
    <Result/>
  }
}

view Result() {
  <section class="easel" aria-label="Preview">
    if desk.poster is some(poster) {
      <PosterPicker/>
      <Preview poster={poster}/>
      <SinceLastBatch poster={poster}/>
    } else {
      <NoPosters/>
    }
  </section>
}
