// A field whose value changes with each key, as a frog's jumps and "Joins on" do. What's typed may
// be untidy or make no sense, so the field goes on showing that in place of the value.

// What has been typed, and the value that it left the field with.
pub data Typing<T> { text: Text, value: T }

// The text to show in place of the field's value. It gives way if anything else has changed that.
pub fn draft_of<T: Equal>(typing: Typing<T>?, value: T) -> Text? {
  if typing is some(typed) and typed.value == value { typed.text } else { none }
}
