// The aisles, and what's on their shelves.

// `share` is the percentage of all items that shoppers want from this aisle. They walk the aisles
// in this order. Chilled goods warm up in a cart, and can't go back on sale.
pub table Aisle | title: Str | share: Int | capacity: Int | is_chilled: Bool {
  produce       | "Produce"  | 24         | 720           | false
  bakery        | "Bakery"   | 12         | 180           | false
  pantry        | "Pantry"   | 22         | 600           | false
  drinks        | "Drinks"   | 12         | 500           | false
  dairy         | "Dairy"    | 20         | 540           | true
  frozen        | "Frozen"   | 10         | 460           | true
}

pub const aisle_count = 6

// What a worker brings from the stockroom in one trip.
pub const case_size = 36

pub type Shelf {
  pub readonly capacity: Size,
  pub readonly stock: Size,
  // Items that shoppers wanted and didn't find.
  pub readonly missed: Size = 0,
  // Items that came back from abandoned carts.
  pub readonly returned: Size = 0,
  pub readonly seconds_empty: Size = 0,
  pub readonly first_empty: Int? = none,
}
  claim @stock <= @capacity

pub fn Shelf.full(aisle: Aisle) -> Shelf {
  Shelf { capacity: aisle.capacity, stock: aisle.capacity }
}

// Returns how many items the shopper gets.
pub fn Shelf.pick(edit self, wanted: Size, now: Int) -> Size {
  claim result == min(wanted, old @stock)
  claim @stock == old @stock - result
  claim @missed == old @missed + wanted - result

  found = min(wanted, @stock)
  @stock -= found
  @missed += wanted - found
  if @stock == 0 and @first_empty is none { @first_empty = now }
  found
}

// The shelf may have been restocked since these items were taken, so it gets only those that fit,
// and keeps room for a case that's on its way.
pub fn Shelf.put_back(edit self, items: Size, is_case_coming: Bool) {
  proved require if is_case_coming { @has_room_for_case() }

  claim identical(self, Shelf { ..old self, stock: @stock, returned: @returned })
  claim @returned - old @returned == @stock - old @stock
  claim @stock == min(old @stock + items, @capacity - case_size * Int(is_case_coming))

  room = @capacity - @stock - if is_case_coming { case_size } else { 0 }
  fitting = min(items, room)
  @stock += fitting
  @returned += fitting
}

pub fn Shelf.has_room_for_case(self) -> Bool { @stock + case_size <= @capacity }

pub fn Shelf.cases_that_fit(self) -> Size {
  claim @stock + result * case_size <= @capacity < @stock + (result + 1) * case_size

  (@capacity - @stock) / case_size
}

pub fn Shelf.add_case(edit self) {
  require @has_room_for_case()
  proved require @has_room_for_case()

  claim @stock == old @stock + case_size

  @stock += case_size
}

// Compares the shares that are left exactly, where `percent_full` rounds them.
pub fn Shelf.is_emptier_than(self, other: Shelf) -> Bool {
  @stock * other.capacity < other.stock * @capacity
}

pub fn Shelf.percent_full(self) -> Int { @stock * 100 / @capacity }

// Call this once for each second that the doors are open.
pub fn Shelf.note_if_empty(edit self) {
  if @stock == 0 { @seconds_empty += 1 }
}

expect Aisle.all.size == aisle_count and Aisle.all.sum(aisle => aisle.share) == 100

test "a shelf gives what it has, and records the rest and how long it stood empty" {
  var shelf = Shelf.full(:bakery)
  shelf.note_if_empty()
  expect shelf.pick(170, 5) == 170 and shelf.pick(25, 6) == 10
  shelf.note_if_empty()
  shelf.note_if_empty()
  shelf.add_case()
  shelf.note_if_empty()
  expect shelf == Shelf { capacity: 180, stock: 36, missed: 15, seconds_empty: 2, first_empty: 6 }
}

test "a shelf takes back what fits beside a case that's coming, and remembers that it ran out" {
  (items, is_case_coming, fitting) =
    each((180, false, 180), (181, false, 180), (144, true, 144), (145, true, 144), (1, true, 1))
  var shelf = Shelf.full(:bakery)
  _ = shelf.pick(190, 5)
  shelf.put_back(items, is_case_coming)
  shelf.note_if_empty()
  expect shelf
    == Shelf { capacity: 180, stock: fitting, missed: 10, returned: fitting, first_empty: 5 }
}
