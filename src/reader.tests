// Reads a printed bundle as a judge would, with none of the program's code.

pub data Sheet { number: Text, title: Text, body: Text, whole: Text }

pub fn sheets(printed: Str) -> List<Sheet> {
  printed.split('\u{c}').map(whole => {
    lines = whole.lines()
    Sheet {
      number: lines[0].words().last() else panic("a page has a heading"),
      title: lines[0].cut_text("  ").0,
      body: lines[2..].join(" ").words().list().join(" "),
      whole,
    }
  })
}

// 12 comes before 12A, 12Z before 12AA, and all of them before 13.
pub fn Sheet.order(self) -> (Int, Int, Text) {
  digits = @number.bytes.count(byte => byte.is_digit())
  (
    @number[..digits].to_int() else panic("it starts with digits"),
    @number.size - digits,
    @number[digits..],
  )
}

// The numbers of the first and last of some sheets, as a reference would give them.
pub fn span(found: [Sheet]) -> Text {
  if found.size == 1 { found[0].number } else { "{found[0].number}-{found[found.size - 1].number}" }
}

// The text of the last index or argument, without its line and page breaks.
pub fn latest(all: [Sheet], name: Str) -> Text {
  last = all.last_where(sheet => sheet.title.starts_with(name)) else panic("there is one")
  all.filter(sheet => sheet.title == last.title).map(sheet => sheet.body).join(" ") + " "
}
