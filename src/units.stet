// Reads and writes the quantities in a timeline and a report.
import ./film { ByteCount, FrameNumber, Rate, RateTerm, second }

// Case matters, so that a speed in megabits, such as 480Mb/s, isn't taken for one in megabytes.
table bytes_in(unit: Str) -> Int? {
  "B"   => 1
  "kB"  => 1_000
  "KB"  => 1_000
  "MB"  => 1_000_000
  "GB"  => 1_000_000_000
  "TB"  => 1_000_000_000_000
  "KiB" => 1 << 10
  "MiB" => 1 << 20
  "GiB" => 1 << 30
  "TiB" => 1 << 40
  else  => none
}

table nanoseconds_in(unit: Str) -> Int? {
  "us" => 1_000
  "ms" => 1_000_000
  "s"  => second
  else => none
}

// Reads a number such as 1.25 as a numerator and a denominator.
fn parse_decimal(text: Str) -> (Int, Int)? {
  (whole, some(places)) = text.cut('.') else return (try text.parse_digits(10), 1)
  if whole.is_empty() or places.is_empty() { return none }
  (try (whole + places).parse_digits(10), try 10.checked_pow(places.size))
}

fn parse_quantity(text: Str, scale_of: fn(Str) -> Int?, rounding: Round) -> Int? {
  digits = text.skip(0, ascii_set("0123456789."))
  (numerator, denominator) = try parse_decimal(text[..digits])
  numerator.mul_div(try scale_of(text[digits..]), denominator, rounding)
}

// Reads a size such as 1.5GB. `rounding` says what becomes of a fraction of a byte.
pub fn parse_size(text: Str, rounding: Round) -> ByteCount? {
  ByteCount.of(try parse_quantity(text, bytes_in, rounding))
}

// Reads a speed such as 90MB/s, in bytes a second.
pub fn parse_speed(text: Str) -> ByteCount? { parse_size(try text.strip_suffix("/s"), :floor) }

// Reads a time such as 12.5ms, in nanoseconds.
pub fn parse_time(text: Str) -> Int? { parse_quantity(text, nanoseconds_in, :ceiling) }

// Reads a rate such as 25, 23.976 or 24000/1001.
pub fn parse_rate(text: Str) -> Rate? {
  (pictures, seconds) = match text.cut('/') {
    (above, some(below)) => (try above.parse_digits(10), try below.parse_digits(10))
    (_, none) => try parse_decimal(text)
  }

  Rate { pictures: try RateTerm.of(pictures), seconds: try RateTerm.of(seconds) }
}

// Writes a size to the nearest tenth of its unit.
pub fn size_text(bytes: i128) -> Text {
  unit = ["TB", "GB", "MB", "kB"].first_where(name => bytes_in(name) is some(n) and n <= bytes)
    else return "{bytes}B"
  scale = bytes_in(unit) else panic("the unit was just found")
  tenths = (bytes * 10 + scale / 2) / scale
  if tenths % 10 == 0 { "{tenths / 10}{unit}" } else { "{tenths / 10}.{tenths % 10}{unit}" }
}

// Rounds up, so that the shortest stall doesn't read as none.
pub fn time_text(nanoseconds: Int) -> Text {
  ms = nanoseconds.ceil_div(1_000_000)
  if ms < 1000 { "{ms}ms" } else { "{ms / 1000}.{(ms % 1000).zero_pad(3)}s" }
}

// Writes a position as hours, minutes, seconds and pictures. It's non-drop timecode.
pub fn timecode(rate: Rate, position: Int) -> Text {
  per_second = rate.nominal()
  seconds = position / per_second
  parts = [seconds / 3600, seconds / 60 % 60, seconds % 60, position % per_second]
  parts.map(part => part.zero_pad(2)).join(":")
}

// Reads a non-drop timecode such as 01:00:02:12, as the number of pictures since 00:00:00:00.
pub fn parse_timecode(rate: Rate, text: Str) -> FrameNumber? {
  [hours, minutes, seconds, pictures] =
    text.split(':').map(part => part.parse_digits(10)) else return none
  (h, m, s, p) = (try hours, try minutes, try seconds, try pictures)
  if m >= 60 or s >= 60 or p >= rate.nominal() { return none }
  FrameNumber.of((i128(h) * 3600 + m * 60 + s) * rate.nominal() + p)
}
