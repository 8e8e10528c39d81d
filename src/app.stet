// The design that's open, and where the engineer is in it.
import ./design { Design, PartId }
import ./sheet { Sheet }
import ./wiring { ConnectorId, Pin }

// A row of a part's table.
pub type Row = heading(ConnectorId) | pin(Pin)

pub fn Row.connector(self) -> ConnectorId {
  match self {
    :heading(connector) => connector
    :pin(pin) => pin.connector
  }
}

pub type App {
  // The screen copies the App at every key, so the large part is shared.
  pub readonly sheet: Frozen<Sheet>,
  // This is none only while there are no parts.
  pub readonly cursor: Row?,
  pub selected_problem: Size = 0,
  // Whether the path that's shown is that problem's, and not the cursor's.
  pub shows_problem: Bool = false,
}

pub fn App.new(take design: Design) -> App {
  cursor = design.parts.keys().first().map(part => first_row(design, part))
  App { sheet: Frozen.of(Sheet.of(design)), cursor }
}

pub fn App.design(self) -> read Design { @sheet.design }

pub fn App.part(self) -> PartId? { @design().part_of((try @cursor).connector()) }

fn first_row(design: Design, part: PartId) -> Row {
  :pin(Pin { connector: design.connectors_of(part)[0], number: 1 })
}

// The rows of the part that the cursor is in.
pub fn App.rows(self) -> List<Row> {
  var rows = List<Row>()
  for connector in @design().connectors_of(@part() else return []) {
    rows.push(:heading(connector))
    for pin in @design().wiring.pins_of(connector) { rows.push(:pin(pin)) }
  }

  rows
}

pub fn App.move_to(edit self, row: Row) { @cursor = row }

pub fn App.open_part(edit self, part: PartId) { @cursor = first_row(@design(), part) }
