// A line of a drawing or an order file ends with LF, CR LF or a CR by itself.

// Makes every ending an LF.
pub fn with_line_feeds(text: Str) -> Text {
  claim not result.has('\r')
  claim if not text.has('\r') { result == text }

  text.replace("\r\n", "\n").replace("\r", "\n")
}

expect with_line_feeds("a\rb\r\nc\n\r\r\nd\r") == "a\nb\nc\n\n\nd\n"
