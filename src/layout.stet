// The checkouts, and which line leads to each.

pub const register_count = 4
pub const kiosk_count = 3

pub type Register = Int where 0 <= it < register_count

// A self-checkout.
pub type Kiosk = Int where 0 <= it < kiosk_count

pub type Station = register(Register) | kiosk(Kiosk)

// A `lane` leads to one register, and the `merged` line to every register that isn't express.
pub type Line = lane(Register) | merged | kiosks

pub const max_express_lanes = 2
pub const max_express_limit = 30

pub type ExpressLanes = Int where 0 <= it <= max_express_lanes
pub type ExpressLimit = Int where 1 <= it <= max_express_limit
pub type KioskCount = Int where 0 <= it <= kiosk_count

pub data Layout {
  is_merged: Bool = false,
  // These are the last registers, so the first ones always take any basket.
  express_lanes: ExpressLanes = 0,
  express_limit: ExpressLimit = 10,
  // How many self-checkouts are switched on.
  kiosks: KioskCount = kiosk_count,
}

pub fn Layout.is_express(self, register: Register) -> Bool {
  register >= register_count - @express_lanes
}

pub fn Layout.line_to(self, station: Station) -> Line {
  match station {
    :register(number) if @is_merged and not @is_express(number) => :merged
    :register(number) => :lane(number)
    :kiosk(_) => :kiosks
  }
}

// The most items that may be brought to this line, if it has a limit.
pub fn Layout.item_limit(self, line: Line) -> Int? {
  if line is :lane(number) and @is_express(number) { @express_limit } else { none }
}

test "merging leaves an express lane its own line and its limit" {
  merged = Layout { is_merged: true, express_lanes: 1 }
  expect merged.line_to(:register(each(0, 1, 2))) == :merged
  expect merged.line_to(:register(3)) == :lane(3)
  expect merged.item_limit(:lane(3)) == 10 and merged.item_limit(:merged) is none
  expect Layout {}.line_to(:register(0)) == :lane(0) and Layout {}.item_limit(:lane(3)) is none
}
