// The air's accounts for one journey, hex by hex.
import fields
import extra/data_table
import widgets/dialog
import ../rules/journey { Journey }
import ../words

pub data Entry { number: Int, ground: Text, picked_up: Int, dropped: Int, carried_on: Int }

pub Entry is fields.Fields

fn entries(journey: Journey) -> List<Entry> {
  List.filled_by(journey.stops.size, at => {
    stop = journey.stops[at]
    Entry {
      number: at + 1,
      ground: stop.ground.label,
      picked_up: stop.air.picked_up,
      dropped: stop.air.dropped,
      carried_on: stop.air.left_with(),
    }
  })
}

pub view Logbook(journey: Journey, on.close) {
  live columns = [
    data_table.column("number", "Hex", width: 70, numeric: true),
    data_table.column("ground", "Ground", width: 160),
    data_table.column("picked_up", "Picked up", numeric: true),
    data_table.column("dropped", "Dropped", numeric: true),
    data_table.column("carried_on", "Carried on", numeric: true),
  ]
  live table =
    data_table.table(entries(journey), entry => "{entry.number}", @columns, is_paged: false)

  <dialog.Dialog class="logbook" aria-label="The air's logbook" on.close={on.close()}>
    <h2>"The {journey.season.name} air's logbook"</h2>
    <p>
      "From the edge of the map to this hex, it picks up {words.millimeters(journey.picked_up())}"
      " and drops {words.millimeters(journey.dropped())}."
      " Water is counted by how deep it would lie on one hex."
    </p>
    <data_table.Table table={@table} label="Hex by hex" cards={false} style.max-height="55vh">
      view cell(entry, field) {
        text = @table.cell_text(entry, field)
        {text.to_int()?.with_commas() else text}
      }
    </data_table.Table>
    <footer><button on.click={on.close()}>"Close"</button></footer>
  </dialog.Dialog>
}
