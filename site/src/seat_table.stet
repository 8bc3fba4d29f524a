// A scene's figures for each seat, to sort, filter or download.
import browser
import csv
import fields
import icons { Icon }
import extra/data_table { DataTable, FilterOption }
import ../../share/tally { Shift, shift }
import ../../src/sightings { SceneReport, SeatResult }
import ./lighting_picker { period_title }
import ./shifts { shift_label }

data Row { seat: Text, forms: Int, sightings: Int, rate: Int?, rate_before: Int?, change: Shift }
Row is fields.Fields

fn Row.new(result: SeatResult) -> Row {
  Row {
    seat: result.seat.label(),
    forms: result.tally.returned,
    sightings: result.tally.spotted,
    rate: result.tally.percent(),
    rate_before: result.before.percent(),
    change: shift(result.before, result.tally),
  }
}

fn columns_for(has_before: Bool) -> List<data_table.Column> {
  var columns: List<data_table.Column> = [
    data_table.column("seat", "Seat"),
    data_table.column("forms", "Forms"),
    data_table.column("sightings", "Sightings"),
    data_table.column("rate", "Rate"),
  ]
  if has_before {
    options =
      Shift.all.map(effect => FilterOption { value: effect.name, label: shift_label(effect) })
    columns.push(data_table.column("rate_before", "Rate before"))
    columns.push(data_table.column("change", "Change", options: options))
  }

  columns
}

pub view SeatTable(report: SceneReport) {
  live rows = report.seats.map(result => Row(result))
  live table = data_table.table(
    @rows,
    row => row.seat,
    columns_for(report.earlier is not none),
    default_sort: "-rate,-forms",
  )

  <DataTable table={@table} label="Seats" cards={false}>
    view cell(row, field) {
      match field {
        "rate" => "{percent_or(row.rate, "No reports")}"
        "rate_before" => "{percent_or(row.rate_before, "No reports")}"
        "change" => "{shift_label(row.change)}"
        else => "{@table.cell_text(row, field)}"
      }
    }
    view buttons() {
      <button on.click={download(report)}><Icon name={icons.download}/>"Download"</button>
    }
  </DataTable>
}

fn percent_or(rate: Int?, blank: Str) -> Text { rate.map(it => "{it}%") else blank }

// A seat with no reports gets an empty cell, so that a spreadsheet doesn't average it in as 0.
fn download(report: SceneReport) {
  var sheet = csv.Writer.for_people(',')
  sheet.write_row(["Seat", "Forms", "Sightings", "Rate", "Rate before"])
  for row in report.seats.map(result => Row(result)) {
    rates = [row.rate, row.rate_before].map(rate => percent_or(rate, ""))
    sheet.write_row([row.seat, "{row.forms}", "{row.sightings}", rates[0], rates[1]])
  }

  lighting = period_title(report.lightings[report.position].period)
  Files.download(File([sheet.take_text()], "{report.scene.wording.title} - {lighting}.csv"))
}
