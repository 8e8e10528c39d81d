// The design that's open, its earlier versions, and where the engineer is in it.
import ./design { Design, PartId, Refusal, refusal }
import ./sheet { Sheet }
import ./wiring { ConnectorId, Pin }

// A row of a part's table.
pub type Row = heading(ConnectorId) | pin(Pin)

pub fn Row.connector(self) -> ConnectorId {
  match self {
    :heading(connector) => connector
    :pin(pin) => pin.connector
  }
}

// Each step holds a whole design, so this keeps a long session from filling the memory.
const max_undo_steps = 200

// A design to go back or forward to, and the row at which that edit was made.
data Version { design: Frozen<Design>, cursor: Row? }

pub type App {
  // The screen copies the App at every key, so the large part is shared.
  pub readonly sheet: Frozen<Sheet>,
  // This is none only while there are no parts.
  pub readonly cursor: Row?,
  // This goes up whenever the design changes, even by an undo.
  pub readonly revision: Int = 0,
  past: Deque<Version> = Deque(),
  future: List<Version> = [],
  pub selected_problem: Size = 0,
  // Whether the path that's shown is that problem's, and not the cursor's.
  pub shows_problem: Bool = false,
}
  // Only a new revision is saved, so no change may go without one.
  claim every method { identical(@sheet, old @sheet) or @revision > old @revision }

pub fn App.new(take design: Design) -> App {
  cursor = design.parts.keys().first().map(part => first_row(design, part))
  App { sheet: Frozen.of(Sheet.of(design)), cursor }
}

pub fn App.design(self) -> read Design { @sheet.design }

pub fn App.part(self) -> PartId? { @design().part_of((try @cursor).connector()) }

fn first_row(design: Design, part: PartId) -> Row {
  :pin(Pin { connector: design.connectors_of(part)[0], number: 1 })
}

// The rows of the part that the cursor is in.
pub fn App.rows(self) -> List<Row> {
  var rows = List<Row>()
  for connector in @design().connectors_of(@part() else return []) {
    rows.push(:heading(connector))
    for pin in @design().wiring.pins_of(connector) { rows.push(:pin(pin)) }
  }

  rows
}

// This leaves any problem that's shown, since the row needn't be on its path.
pub fn App.move_to(edit self, row: Row) { (@cursor, @shows_problem) = (row, false) }

// Moves along the path that's shown.
pub fn App.walk_to(edit self, pin: Pin) { @cursor = :pin(pin) }

pub fn App.open_part(edit self, part: PartId) { @move_to(first_row(@design(), part)) }

pub fn App.move_to_next_pin(edit self) {
  if @cursor is some(:pin(pin)) and pin.number < @design().wiring.pin_counts[pin.connector] {
    @move_to(:pin(Pin { ..pin, number: pin.number + 1 }))
  }
}

// Makes an edit as one step to undo. If any of it is refused, none of it is made.
pub fn App.change(edit self, make: fn(edit Design) fails Refusal) {
  claim if fails { identical(self, old self) }

  var draft = copy @design()
  make(edit draft)
  if draft == @design() { return }

  @past.push_back(Version { design: Frozen.of(@design()), cursor: @cursor })
  if @past.size > max_undo_steps { _ = @past.pop_front() }
  @future.clear()
  @show(draft, @cursor)
}

pub fn App.undo(edit self) {
  earlier = @past.pop_back() else fail refusal("There's nothing to undo.")
  @future.push(Version { design: Frozen.of(@design()), cursor: earlier.cursor })
  @show(earlier.design.into_owned(), earlier.cursor)
}

pub fn App.redo(edit self) {
  later = @future.pop() else fail refusal("There's nothing to redo.")
  @past.push_back(Version { design: Frozen.of(@design()), cursor: later.cursor })
  @show(later.design.into_owned(), later.cursor)
}

pub spec fn App.has_no_history(self) -> Bool { @past.is_empty() and @future.is_empty() }

// Replaces the design with one that was read from the file. Only the cursor's place is kept.
pub fn App.start_over(edit self, take design: Design) {
  claim identical(@design(), old design)
  claim @has_no_history()

  var fresh = App.new(design)
  if @cursor is some(row) and namesake(@design(), row, fresh.design()) is some(kept) {
    fresh.move_to(kept)
  }

  self = App { ..fresh, revision: @revision + 1 }
}

// The row of `after` that has the names of this row of `before`, or else its part's first pin.
// Ids mean nothing outside their own design.
fn namesake(before: Design, row: Row, after: Design) -> Row? {
  plug = before.connectors[row.connector()]
  part = try after.part_named(before.parts[plug.part].name)
  connector = after.connector_named(part, plug.name) else return first_row(after, part)
  :pin(pin) = row else return :heading(connector)
  same = Pin { ..pin, connector }
  if after.wiring.has_pin(same) { :pin(same) } else { first_row(after, part) }
}

fn App.show(edit self, take design: Design, wanted: Row?) {
  @cursor = nearest_row(design, wanted, @part())
  @sheet = Frozen.of(Sheet.of(design))
  @shows_problem = false
  @revision += 1
}

// An edit may have removed the row that the cursor was on, or its whole part.
fn nearest_row(design: Design, wanted: Row?, part: PartId?) -> Row? {
  if wanted is some(row) and design.connectors.has(row.connector()) {
    is_gone = row is :pin(pin) and not design.wiring.has_pin(pin)
    return if is_gone { :heading(row.connector()) } else { row }
  }

  if part is some(kept) and design.parts.has(kept) { return first_row(design, kept) }
  design.parts.keys().first().map(first => first_row(design, first))
}
