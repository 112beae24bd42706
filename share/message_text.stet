// What someone may say, to the table or in a whisper.

// A form shows the message that follows the `where`.
pub type MessageText = Text
  where not it.is_blank() and it.char_count() <= 280, "Say something, in up to 280 characters."
