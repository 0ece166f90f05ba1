// The rows that the server saves. A form shows the message that follows each `where`.

pub type UserName = Text
  where not it.is_blank() and it.char_count() <= 100, "Enter a name of up to 100 characters."

// ## Villages

pub type VillageName = Text
  where not it.is_blank() and it.char_count() <= 60, "Enter a name of up to 60 characters."

// `position` counts from the head of the valley. A village that's set aside keeps its place and
// its answers, but isn't compared.
pub data Village { name: VillageName, position: Int, is_set_aside: Bool = false }
