// The values that the whole catalog is written in.
import json { Json }
import unicode

// Names a scale, a boundary, a period or a specimen. Names are compared exactly, since case tells
// many of geology's symbols apart.
pub type Name = Text
  where is_name(it),
    "must have 1 to 100 characters, with no control characters and no space at either end"

// "." and ".." couldn't be sent as part of a path.
pub fn is_name(text: Str) -> Bool {
  1 <= text.char_count() <= 100
    and text == unicode.trim(text)
    and text != "."
    and text != ".."
    and not text.char_list().any(char => char.is_unsafe_to_print())
}

// A description, a source or a reason, in someone's own words.
pub type Remark = Text where it.size <= 2_000, "may have at most 2,000 bytes"

// An age in millions of years, to the year. Nothing is older than the universe.
pub type Ma = Decimal(6) where 0 <= it <= 13_800

pub fn show(age: Ma) -> Text { age.text().without_trailing_zeros() }

pub data BoundaryRef { scale: Name, boundary: Name }

// What fixes a boundary: a date, or another boundary.
pub type Tie = ma(Ma) | same_as(BoundaryRef)
pub Tie is Json

expect is_name("K/Pg") and is_name("Jiangshanian 江山") and is_name("é".repeat(100))
expect not is_name(each("", " a", "a ", "a\nb", ".", "..", "a".repeat(101)))
