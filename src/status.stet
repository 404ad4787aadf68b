// The line in an edition's folder that says whether `send` has fixed it. Nothing else tells a sent
// folder from a copy of a draft once it has been renamed, so later versions have to read it too.
pub type Status = unsent(edition: Int) | fixed(edition: Int)

pub fn Status.line(self) -> Text {
  match self {
    :unsent(edition) => "Edition {edition} is unsent.\n"
    :fixed(edition) => "Edition {edition} is fixed.\n"
  }
}

pub fn parse(line: [u8]) -> Status? {
  match (try line.utf8()).words().list() {
    ["Edition", number, "is", "unsent."] => :unsent(try number.parse_digits(10))
    ["Edition", number, "is", "fixed."] => :fixed(try number.parse_digits(10))
    else => none
  }
}

test "a status reads back as it was written" (edition: Size) {
  status = each(Status.unsent(edition), :fixed(edition))
  expect parse(status.line()) == status
}

expect parse("Edition 12 is fixed.\r\n") == :fixed(12)
expect parse("Posted on Monday.") is none
