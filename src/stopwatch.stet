// Times are kept in tenths of a second. These are the two ways in which replies show them.

pub type Seconds = Decimal(1)

pub fn seconds(tenths: Int) -> Seconds { Seconds.units(tenths) }

// Minutes, seconds and tenths, as in 18:02.4.
pub fn reading(tenths: Int) -> Text {
  require tenths >= 0

  "{tenths / 600}:{(tenths / 10 % 60).zero_pad(2)}.{tenths % 10}"
}

expect reading(10_824) == "18:02.4" and reading(599) == "0:59.9" and reading(36_000) == "60:00.0"
