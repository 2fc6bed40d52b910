import ./example/example
import ./rules/stages
import ./sheet/heading { Heading }
import ./sheet/sheet { Sheet }

live posters = stages.all_posters(example.current().read().timetable)

view Page() {
  <main>
    <Sheet
      poster={@posters[1]}
      heading={Heading {
        number: "7",
        operator: "Dopravní podnik města Lipová",
        language: :english,
      }}
      valid_from={none}
    />
  </main>
}
