// How a poster was made, one stage at a time.
import ../sheet/sheet { Sheet }
import ../sheet/unfold { Stage }
import ../state/desk
import ./preview { Framed, NoPosters, PosterPicker }
import ./trip_table { TripTable }

pub view StagesScreen() {
  var stage = Stage.departures

  if desk.poster is some(poster) {
    <div class="workshop easel">
      <aside>
        <PosterPicker/>
        <ol class="stages">
          for step in Stage.all {
            <li>
              <button class="plain" aria-pressed={step == @stage} on.click={@stage = step}>
                <strong>{step.title}</strong>
                <span>{unfold.outcome(step, poster)}</span>
              </button>
            </li>
          }
        </ol>
      </aside>
      <Framed>
        <Sheet
          poster={unfold.after(@stage, poster)}
          heading={desk.line.heading}
          valid_from={desk.line.valid_from}
        />
      </Framed>
    </div>
    <TripTable key={poster.place} poster={poster}/>
  } else {
    <NoPosters/>
  }
}
