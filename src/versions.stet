// The names of a scene's versions. The main line is v001, v002 and so on. v002-side1 is the first
// save that came from v002 and couldn't join the main line.

pub type Number = Int where it >= 0

// `side` is 0 on the main line.
pub data Version { number: Number, side: Number = 0 }

// What a new scene comes from. No folder is ever given this name.
pub const blank = Version { number: 0 }

pub fn Version.is_main(self) -> Bool { @side == 0 }

pub Version is Shown {
  fn text(self) -> Text {
    main_part = "v{@number.zero_pad(3)}"
    if @is_main() { main_part } else { "{main_part}-side{@side}" }
  }
}

pub Version is FromText {
  misfit = "must be a version, such as v003 or v003-side1"

  fn read(text: Str) -> Version? { parse(text) }
}

// Accepts any padding, and a capital V, so that a folder which was named by hand counts too.
pub fn parse(name: Str) -> Version? {
  lower = name.lower_ascii()
  (main_digits, side_digits) = (try lower.strip_prefix("v")).cut_text("-side")
  number = try parse_number(main_digits)
  digits = side_digits else return Version { number }
  side = try parse_number(digits)
  if side == 0 { none } else { Version { number, side } }
}

fn parse_number(digits: Str) -> Number? { Number.of(try digits.parse_digits(10)) }

expect parse("v003") == Version { number: 3 }
expect parse("V3") == Version { number: 3 }
expect parse("v1200-side2") == Version { number: 1200, side: 2 }

expect parse(each("", "v", "3", "v-1", "v+1", "v3_old", "v3-side", "v3-side0", "v3-side1-side1"))
  is none

expect parse("v99999999999999999999") is none

test "a version's name reads back" (version: Version) { expect parse("{version}") == version }
