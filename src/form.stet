// The forecast screen's numbers, its one cursor, and typing into the cell under it. Each key that's
// accepted changes the number at once.
import ./cell { Cell, Numbers, Refusal }
import ./clock { Hour }
import ./forecast { Field }
import ./money { Price }

// While the cursor is on a price, it keeps the hour and the field to go back to.
pub data Cursor { hour: Hour = 0, field: Field = :customers, price: Price? = none }

// `before` is from before the number was typed or erased. Once a key is refused, so is the rest of
// that number, or 8.5 would become 5, and 100.50 would become 0.50.
type Typing = not_begun | begun(typed: Text, before: Numbers) | refused(Refusal)

pub type Form {
  pub readonly numbers: Numbers = Numbers {},
  pub readonly cursor: Cursor = Cursor {},
  typing: Typing = :not_begun,
}

pub fn Form.new() -> Form { Form {} }

// The cell under the cursor.
pub fn Form.cell(self) -> Cell {
  if @cursor.price is some(price) { :price(price) } else { :demand(@cursor.hour, @cursor.field) }
}

fn Form.move_to(edit self, cursor: Cursor) {
  @end_number()
  @cursor = cursor
}

pub fn Form.move_to_field(edit self, field: Field) {
  @move_to(Cursor { hour: @cursor.hour, field })
}

pub fn Form.move_to_price(edit self, price: Price) { @move_to(Cursor { ..@cursor, price }) }

// The hours go round by themselves. The wage is above the margin, with the hours on either side.
pub fn Form.move_by_rows(edit self, rows: Int) {
  hour = if @cursor.price is some(price) {
    if Price.all.get(Int(price) + rows) is some(next) { return @move_to_price(next) }
    if rows > 0 { 0 } else { clock.open_hours - 1 }
  } else {
    (@cursor.hour + rows).floor_mod(clock.open_hours)
  }

  @move_to(Cursor { hour, field: @cursor.field })
}

// The next digit then replaces the number.
pub fn Form.end_number(edit self) { @typing = :not_begun }

// Why the number that's being typed was refused, if it was.
pub fn Form.refusal(self) -> Refusal? {
  if @typing is :refused(refusal) { refusal } else { none }
}

fn Form.typed(self) -> Text? {
  if @typing is :begun(typed, _) { typed } else { none }
}

// What comes back if the number is refused. No key of that number changes it.
pub fn Form.numbers_before(self) -> Numbers {
  if @typing is :begun(_, before) { before } else { @numbers }
}

// The key is a digit or a point.
pub fn Form.type_key(edit self, key: Char) {
  claim @numbers_before() == (old self).numbers_before()
  claim if fails { @numbers == (old self).numbers_before() }

  // An hour's numbers take no point.
  claim if key == '.' and (old @cursor).price is none { fails }

  if @refusal() is some(earlier) { fail earlier }
  @add_key(key) catch refusal {
    @numbers = @numbers_before()

    // A basket's leading 0 is too small by itself, but 05 is still 5.
    @typing = if refusal is :too_small { :not_begun } else { :refused(refusal) }
    fail refusal
  }
}

fn Form.add_key(edit self, key: Char) {
  typed = @typed() else ""
  if not @cell().has_place_for(key, typed) { fail Refusal.too_many_decimals }
  @accept("{typed}{key}")
}

// With no number begun, this takes the last digit off the number as it's shown. A refused number is
// only ended.
pub fn Form.erase(edit self) {
  claim @numbers_before() == (old self).numbers_before()

  if @typing is :refused(_) { return @end_number() }
  var rest = @typed() else @numbers.text(@cell())
  _ = rest.pop()
  @accept(rest) catch _ { panic("the start of a number is in range too") }
}

fn Form.accept(edit self, typed: Str) {
  claim if fails { @numbers == old @numbers }

  before = @numbers_before()
  chosen = @cell()
  @numbers.set(chosen, chosen.read(typed))
  @typing = :begun(typed, before)
}

pub fn Form.adjust(edit self, units: Int) {
  chosen = @cell()
  @numbers.set(chosen, @numbers.get(chosen) + units)
}

// How many of the last characters under the cursor are yet to be typed.
pub fn Form.untyped(self) -> Size { @cell().untyped(@typed() else return 0) }
