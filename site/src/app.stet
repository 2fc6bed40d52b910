import icons { Icon }
import site
import ./screens/timetable_screen { TimetableScreen }

const config = site.Config { base: "./" }

view Page() {
  <div class="app">
    <header class="bar">
      <h1><Icon name={icons.bus_front}/>"Trips to Stop Posters"</h1>
    </header>
    <main><TimetableScreen/></main>
  </div>
}
