// The open line's last batch, which is saved in the browser, and the printing of the next.
import locale
import storage
import widgets/dialog
import ../batch/batch { Batch }
import ../batch/job { Job }
import ../example/example
import ../rules/departures { Place }
import ./desk

live batches = storage.records<Batch>("batches")
live example_batch = example.last_batch()

pub live is_loading = @batches.is_loading
pub live is_unreadable = @batches.is_unavailable or @batches.unreadable.has(desk.line_id)
pub live batch = batch_of(desk.line_id)

// With a mistake in the text, the posters lack some trips, and can't be compared or printed.
pub live is_ready = desk.mistakes.is_empty() and not @is_loading
pub live due = @batch.due(desk.line.heading, desk.posters)
pub live withdrawn = @batch.withdrawn(desk.posters)

pub var at_printer: Job? = none

// Outside a batch, the browser's own Print gives the poster that's being looked at.
pub live on_paper = if @at_printer is some(sent) {
  some(sent)
} else {
  job_for(desk.poster.map(it => [it.place]) else [])
}

fn job_for(places: [Place]) -> Job? {
  desk.draft.job_for(places, desk.line.heading, desk.line.valid_from)
}

fn batch_of(line_id: Text) -> Batch {
  is_like_example = desk.lines.get(line_id) is some(line) and example.resembles(line)
  if @batches.all.get(line_id) is some(saved) {
    return if is_like_example { saved } else { saved.without_invented() }
  }

  if line_id == example.id and is_like_example { @example_batch } else { Batch() }
}

// A page can't tell whether the print dialog was canceled, so it has to ask.
pub action print(places: List<Place>) {
  skip if running

  if @is_loading { return }
  sent = job_for(places) else return
  line_id = copy desk.line_id
  @at_printer = sent
  await next_draw()
  Window.print()
  came_out = await dialog.confirm(
    "Did {if sent.posters.size == 1 { "the poster" } else { "all {sent.posters.size} posters" }} come out?",
    detail: "If so, later changes will be compared with this batch.",
    accept: "Yes, record the batch",
    decline: "No",
  )

  @at_printer = none
  if came_out { record(line_id, sent) }
}

pub fn record(line_id: Text, sent: Job) {
  var next = batch_of(line_id)
  sent.record_in(edit next, locale.local_date(Clock.now()))
  @batches.set(line_id, next)
}

pub fn take_down(place: Place) {
  var next = batch_of(desk.line_id)
  next.take_down(place)
  @batches.set(desk.line_id, next)
}

pub fn adopt(line_id: Str, batch: Batch) { @batches.set(line_id, batch) }

pub fn forget(line_id: Str) { @batches.remove(line_id) }
