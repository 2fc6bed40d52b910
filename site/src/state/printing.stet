// The open line's last batch, which is saved in the browser, and the printing of the next.
import locale
import storage
import time
import widgets/dialog
import ../batch/batch { Batch }
import ../example/example
import ../rules/departures { Place }
import ../rules/poster { Poster }
import ../sheet/heading { Heading }
import ./desk

// The posters as they were when they went to the printer. Another tab may change the line before
// the clerk says that they came out.
pub data Job { line_id: Text, heading: Heading, valid_from: time.Date?, posters: List<Poster> }

live batches = storage.records<Batch>("batches")
live example_batch = example.last_batch()

pub live is_loading = @batches.is_loading
pub live batch = batch_of(desk.line_id)

// With a mistake in the text, the posters lack some trips, and can't be compared or printed.
pub live is_ready = desk.mistakes.is_empty() and not @is_loading
pub live due = @batch.due(desk.line.heading, desk.posters)
pub live withdrawn = @batch.withdrawn(desk.posters)

pub var job: Job? = none

fn batch_of(line_id: Text) -> Batch {
  if @batches.all.get(line_id) is some(saved) { return saved }
  is_example =
    line_id == example.id and desk.lines.get(line_id) is some(line) and example.resembles(line)
  if is_example { @example_batch } else { Batch {} }
}

// A page can't tell whether the print dialog was canceled, so it has to ask.
pub action print(posters: List<Poster>) {
  skip if running

  if not @is_ready or posters.is_empty() { return }
  sent = Job {
    line_id: desk.line_id,
    heading: desk.line.heading,
    valid_from: desk.line.valid_from,
    posters,
  }

  @job = sent
  await next_draw()
  Window.print()
  came_out = await dialog.confirm(
    "Did {if posters.size == 1 { "the poster" } else { "all {posters.size} posters" }} come out?",
    detail: "If so, later changes will be compared with this batch.",
    accept: "Yes, record the batch",
    decline: "No",
  )

  @job = none
  if came_out { record(sent) }
}

pub fn record(sent: Job) {
  var next = batch_of(sent.line_id)
  for poster in sent.posters { next.record(sent.heading, poster) }
  next.last_printed_on = locale.local_date(Clock.now())
  @batches.set(sent.line_id, next)
}

pub fn take_down(place: Place) {
  var next = batch_of(desk.line_id)
  next.take_down(place)
  @batches.set(desk.line_id, next)
}

pub fn adopt(line_id: Str, batch: Batch) { @batches.set(line_id, batch) }

pub fn forget(line_id: Str) { @batches.remove(line_id) }
