// The words for screens that the server and the page share. A form shows the message that follows
// each `where`.

pub type ScreenNumber = Int where 1 <= it <= 9_999, "Enter a screen number from 1 to 9999."

// A mesh's fineness is its count of threads.
pub type Mesh = Int where 20 <= it <= 500, "Enter a mesh count from 20 to 500."

// A screen goes round these in order, and washing it out makes it clean again.
pub table Stage | label: Str {
  clean         | "Clean"
  coated        | "Coated"
  exposed       | "Carrying a design"
  finished      | "Finished with"
}

pub type HoldReason = Text
  where not it.is_blank() and it.char_count() <= 80,
    "Say what it's held for, in up to 80 characters."

// What a darkroom worker can mark as done. The label is a button's, and `done` is for the history.
pub table Step | label: Str      | done: Str {
  coat         | "Mark coated"   | "Coated"
  expose       | "Mark exposed"  | "Exposed"
  finish       | "Mark finished" | "Finished with"
  wash         | "Mark clean"    | "Washed out"
  put_back     | "Put back"      | "Put back in the rack"
  spoil        | "Mark spoiled"  | "Spoiled"
}
