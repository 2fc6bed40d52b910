import icons { Icon }
import site
import widgets/dialog
import widgets/tabs
import widgets/toasts
import ./batch/batch { Batch }
import ./batch/job { Job }
import ./example/example
import ./screens/batch_screen { BatchScreen }
import ./screens/line_menu { LineMenu }
import ./screens/paper { Paper }
import ./screens/screen { Screen }
import ./screens/stages_screen { StagesScreen }
import ./screens/timetable_screen { TimetableScreen }
import ./screens/warnings { Warnings }
import ./state/desk
import ./state/printing
import ./state/unread

const config = site.Config { base: "./" }

// No line is deleted without a yes, and nor is its batch.
claim before desk.delete_line(_) { dialog.confirm returned true }
claim before printing.forget(_) { dialog.confirm returned true }

// Nor is a saved text that can't be read.
claim before unread.discard(_) { dialog.confirm returned true }
claim never uses desk.save_all except [unread.discard]

// No batch is recorded until the print dialog has been opened, and the clerk has said yes.
claim before printing.record(_, _) { Window.print called and dialog.confirm returned true }

// A poster is only recorded as part of a Job, whose text had no mistake.
claim never uses Batch.record except [Job.record_in]
claim never uses Job.record_in except [printing.record]
claim never uses Batch.invent except [example.last_batch]

view Page() {
  live prints_the_list = screen.current == :batch and printing.at_printer is none

  <div class="app" class.screen-only={not @prints_the_list}>
    <Bar/>
    <main>
      <tabs.Panel id="screens" class="screen">
        match screen.current {
          :timetable => <TimetableScreen/>
          :stages => <StagesScreen/>
          :batch => <BatchScreen key={desk.line_id}/>
        }
      </tabs.Panel>
    </main>
    <dialog.ConfirmDialog/>
    <toasts.ToastList/>
  </div>
  if not @prints_the_list { <Paper/> }
}

view Bar() {
  live errands = printing.due.size + printing.withdrawn.size

  <header class="bar screen-only">
    <h1><Icon name={icons.bus_front}/>"Trips to Stop Posters"</h1>
    <tabs.Tabs
      id="screens"
      aria-label="Screens"
      items={Screen.all}
      selected={screen.current}
      on.select={screen.show(value)}
    >
      view label(tab) {
        {tab.title}
        if tab == :batch and printing.is_ready and @errands > 0 {
          " "
          <span class="badge warning">"{@errands}"</span>
        }
      }
    </tabs.Tabs>
    <LineMenu/>
    <Warnings/>
  </header>
}
