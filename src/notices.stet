// What the screen tells the supervisor until her next key.

pub data Notices {
  // The last key found new leave in leave.csv.
  has_new_leave: Bool = false,

  // Why nobody can be suggested, if the last key found that in the files or was stopped by it.
  warning: Text? = none,

  // The last key's own message, if the grid doesn't make plain what it did. Before the first key,
  // it's what the start has to tell.
  message: Text = "",
}

const new_leave = "The leave was read again"

pub fn Notices.is_empty(self) -> Bool {
  not @has_new_leave and @warning is none and @message.is_empty()
}

// Returns the line that goes above the text, and stays in view when that scrolls.
pub fn Notices.heading(self) -> Text? {
  if @has_new_leave { "{new_leave} from leave.csv." } else { none }
}

// Adds the heading's news to the title of a box that may be tall enough to hide it.
pub fn Notices.in_title(self, title: Str) -> Text {
  if @has_new_leave { "{title} {new_leave}." } else { title }
}

// Returns the warning, if there is one, and then the message.
pub fn Notices.text(self) -> Text {
  claim result.starts_with(@warning else "") and result.ends_with(@message)

  warning = @warning else return @message
  if @message.is_empty() { warning } else { "{warning}\n{@message}" }
}
