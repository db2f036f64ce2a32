// Reads the riders' file, which is CSV with a header.
import csv

// `number` is that of the rider's card, and `line` is in the riders' file.
pub data Rider { number: Int, line: Int, cells: List<Text> }

// Returns the names of the columns, and the riders.
pub fn parse_riders(text: Str) -> (List<Text>, List<Rider>) {
  claim if succeeds {
    every at, rider in result.1 { rider.number == at + 1 }
  }

  // Each rider has the cells of the next row, whole and unchanged.
  claim if succeeds {
    rows = csv.table_of(csv.without_bom(text, true), ',')
    result.0.map(name => name.bytes) == (rows.first() else [])
      and result.1.size == max(rows.size - 1, 0)
      and every at, rider in result.1 { rider.cells.map(cell => cell.bytes) == rows[at + 1] }
  }

  var reader = csv.named_reader(text, ','), riders = List<Rider>()
  while reader.next() {
    riders.push(Rider { number: riders.size + 1, line: reader.line, cells: reader.row })
  }

  (reader.names, riders)
}
