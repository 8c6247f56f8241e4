// The railway's stations and track, and who speaks for each station.

// A code is safe to use as a part of a URL's path.
pub type Code = Text where is_code(it), "must be 1 to 32 letters, digits or hyphens"

fn is_code(text: Str) -> Bool {
  1 <= text.size <= 32
    and text.bytes.all(byte => byte.is_letter() or byte.is_digit() or byte == '-')
}

expect is_code("ASD-UT") and not is_code("") and not is_code("a/b") and not is_code("..")

// A member of staff. Names never change, so a row can keep one beside the id.
pub data Editor { id: Text, name: Text }

pub type Name = Text
  where not it.is_blank() and it.size <= 200, "must be 1 to 200 bytes, and not blank"

pub data Station { name: Name, local_editor: Editor }

// Track between two stations, used in either direction. Several sections may join the same two.
pub data Section { from: Code, to: Code }

pub fn Section.joins(self, a: Str, b: Str) -> Bool {
  (@from == a and @to == b) or (@from == b and @to == a)
}
