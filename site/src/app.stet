import icons { Icon }
import site
import widgets/dialog
import ./screens/line_menu { LineMenu }
import ./screens/timetable_screen { TimetableScreen }
import ./state/desk

const config = site.Config { base: "./" }

// No line is deleted without a yes.
claim before desk.delete_line(_) { dialog.confirm returned true }

view Page() {
  <div class="app">
    <header class="bar">
      <h1><Icon name={icons.bus_front}/>"Trips to Stop Posters"</h1>
      <LineMenu/>
      if desk.is_unreadable {
        <p class="alert warning" role="alert">
          "The lines that were saved in this browser can't be read, so this is the example."
        </p>
      }
    </header>
    <main><TimetableScreen/></main>
    <dialog.ConfirmDialog/>
  </div>
}
