// Before and after for each row and each half of the house, since one seat has too few forms to
// show a pattern.
import fields
import extra/data_table { Query }
import ../../share/seating { row_letter, Seating }
import ../../share/tally { Tally, total }
import ../../src/sightings { SeatResult }
import ./rates { forms_text, heat, rate_text }

data Area { name: Text, before: Tally, after: Tally }
Area is fields.Fields

fn Area.new(name: Str, seats: [SeatResult]) -> Area {
  Area { name, before: total(seats.map(it => it.before)), after: total(seats.map(it => it.tally)) }
}

fn areas_of(seating: Seating, seats: [SeatResult]) -> List<Area> {
  var areas = List<Area>()
  for row in 1..=seating.rows.size {
    areas.push(Area("Row {row_letter(row)}", seats.filter(it => it.seat.row == row)))
  }

  areas.push(Area("Left half", seats.filter(it => seating.is_on_left(it.seat))))
  areas.push(Area("Right half", seats.filter(it => not seating.is_on_left(it.seat))))
  areas
}

pub view AreaTable(seating: Seating, seats: List<SeatResult>) {
  live areas = areas_of(seating, seats)
  live columns = [("name", "Seats"), ("before", "Before"), ("after", "After")].map(
    ((field, label)) => data_table.column(field, label, sortable: false, has_data: field == "name")
  )
  live table =
    data_table.table(@areas, area => area.name, @columns, Query { page_size: @areas.size })

  <h3>"Where it changed"</h3>
  <data_table.Table table={@table} label="Where it changed" class="areas" cards={false}>
    view cell(area, field) {
      match field {
        "before" => <Figures tally={area.before}/>
        "after" => <Figures tally={area.after}/>
        else => "{area.name}"
      }
    }
  </data_table.Table>
}

view Figures(tally: Tally) {
  if tally.returned == 0 {
    <span class="muted">"No reports"</span>
  } else {
    <span class="rate-chip {heat(tally).name}">{rate_text(tally)}</span>
    " "
    <span>{forms_text(tally)}</span>
  }
}
