// The final pairs, from the closest to neutral to the furthest.
import fields
import extra/data_table
import ../../share/chemistry { color_of, signed }
import ../../src/results { OpenJar, Results }
import ./glassware { tint_class }

data Row { id: Text, place: Text, pair: Text, total: Int, is_chosen: Bool }

Row is fields.Fields

fn label(jar: OpenJar) -> Text { "{jar.name} ({signed(jar.strength)})" }

pub view Standings(results: Results) {
  live rows = results.standings.map(standing => Row {
    id: standing.first.id,
    place: "{standing.place}",
    pair: "{label(standing.first)} and {label(standing.second)}",
    total: standing.total,
    is_chosen: standing.is_chosen,
  })

  live columns = [
    data_table.column("place", "Place", sortable: false, width: 56),
    data_table.column("pair", "Pair", sortable: false),
    data_table.column("total", "Total", sortable: false, width: 72, numeric: true),
  ]

  live table = data_table.table(@rows, row => row.id, @columns, is_paged: false)

  <data_table.Table table={@table} label="The pairs" cards={false}>
    view cell(row, field) {
      match field {
        "place" => <strong>{row.place}</strong>
        "total" => <span class="swatch {tint_class(color_of(row.total))}">{signed(row.total)}</span>
        else => {
          <span class="pair">
            {row.pair}
            if not row.is_chosen { <small class="muted">"Left over"</small> }
          </span>
        }
      }
    }
  </data_table.Table>
  if results.odd_one_out is some(single) {
    <p class="muted">"{label(single)} was left without a partner."</p>
  }
}
