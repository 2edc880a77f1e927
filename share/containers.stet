// What the server and the page both know about containers.

pub table ContainerSize | label: Str      | short: Str | feet: Int {
  dry_20                | "20′ dry"       | "20DV"     | 20
  dry_40                | "40′ dry"       | "40DV"     | 40
  high_cube_40          | "40′ high cube" | "40HC"     | 40
  high_cube_45          | "45′ high cube" | "45HC"     | 45
  reefer_20             | "20′ reefer"    | "20RF"     | 20
  reefer_40             | "40′ reefer"    | "40RF"     | 40
}

pub table Condition | label: Str {
  unchecked         | "Unchecked"
  damaged           | "Damaged"
  ready             | "Ready"
}

// Why a container left the yard.
pub table Exit | label: Str {
  released     | "Released"
  repair       | "Sent for repair"
  returned     | "Returned to its line"
  mistake      | "Entered by mistake"
}

// A truck comes for a kind of container, and any ready one of that kind will do.
pub data Kind { line: Text, size: ContainerSize }

pub fn Kind.label(self) -> Text { "{@line} {@size.label}" }

pub const highest_limit = 8

// How high a stack may be. One whose limit is 0 is closed.
pub type Limit = Int where 0 <= it <= highest_limit, "Choose a height of up to 8."

pub type Note = Text where it.char_count() <= 200, "Keep the note to 200 characters."
