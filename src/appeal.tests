const letter = `{"id":"gp","title":"GP letter","kind":"letter","essential":true,"text":["Dear"]}`

fn source(paragraph: Str, documents: Str = letter) -> Text {
  "\{\"title\":\"Appeal\",\"argument\":[{json.quote(paragraph)}],\"documents\":[{documents}]}"
}

fn refusal(text: Str) -> Text {
  _ = parse(text) catch e { return e.why }
  "accepted"
}

test "a paragraph is split into words and citations" {
  expected: List<Piece> = [
    :words("See "),
    :citation(Citation { id: "gp" }),
    :words(" [2013], "),
    :citation(Citation { id: "gp", pages: Range { from: 2, to: 2 } }),
    :citation(Citation { id: "gp", pages: Range { from: 2, to: 14 } }),
  ]
  expect parse(source(`See {gp} [2013], {gp:2}{gp:2-14}`)).paragraphs == [expected]
}

test "a citation that can't be followed is refused" {
  expect refusal(source(`{pg}`))
    == "paragraph 1 of the argument cites pg, but no document has that id"
  expect refusal(source(`{gp`)) == `paragraph 1 of the argument has a { that is never closed`
  expect refusal(source(`gp}`)) == `paragraph 1 of the argument has a } that nothing opened`

  inside =
    each("", "gp:", "gp:0", "gp:3-2", "gp:1-", "gp:+1", "gp:99999999999999999999", " gp", "\{gp")
  expect refusal(source("\{{inside}}")).contains("but a citation looks like")
}

test "a citation may begin with old, which is also a good id" {
  expected: List<Piece> = [
    :citation(Citation { id: "old" }),
    :citation(Citation { id: "old", is_old: true }),
    :citation(Citation { id: "old", pages: Range { from: 2, to: 3 }, is_old: true }),
  ]
  expect parse(source(`{old}{old old}{old old:2-3}`, exhibit("old"))).paragraphs == [expected]

  inside = each("old ", "old  gp", "old old gp", "Old gp", "old gp:0")
  expect refusal(source("\{{inside}}")).contains("but a citation looks like")
}

// A document that isn't essential, with these fields too.
fn exhibit(id: Str, fields: [Text] = []) -> Text {
  letter
    .replace(`"gp"`, ([json.quote(id)] + fields).join(","))
    .replace(`"essential":true`, `"essential":false`)
}

fn essential(document: Str) -> Text { document.replace(`"essential":false`, `"essential":true`) }

const withdrawn = `"withdrawn":true`

test "a withdrawn document can't be essential, or be cited in the ordinary way" {
  gp = exhibit("gp", [withdrawn])
  expect refusal(source(`{old gp:2}`, gp)) == "accepted"
  expect refusal(source(`{old gp} {gp:2}`, gp))
    == "paragraph 1 of the argument cites gp, which the case file replaces or withdraws. "
      + `To mention it anyway, write {old gp:2}`
  expect refusal(source("x", essential(gp))) == "gp is essential, so it can't be withdrawn"
}

fn replaces(id: Str) -> Text { "\"replaces\":{json.quote(id)}" }

test "a mistake in a replacement names the ids" {
  (a, b) = (exhibit("a"), exhibit("b", [replaces("a")]))
  (documents, message) = each(
    (exhibit("b", [replaces("A 1")]), "b replaces A 1, but no document has that id"),
    (exhibit("a", [replaces("a")]), "the replacements go in a circle: a replaces a"),
    (
      "{exhibit("a", [replaces("b")])},{b}",
      "the replacements go in a circle: a replaces b replaces a",
    ),
    ("{b},{a},{exhibit("c", [replaces("a"), withdrawn])}", "b and c both replace a"),
    ("{b},{exhibit("a", [withdrawn])}", "a can't be both withdrawn and replaced by b"),
    ("{essential(a)},{b}", "a is essential, so its replacement b has to be too"),
  )
  expect refusal(source("x", documents)) == message
  expect refusal(source(`{a}`, "{a},{b}")).starts_with("paragraph 1 of the argument cites a, which")
}

// Documents 0 to 3 are listed, so 4 is an unknown id.
data Listed { replaces: Number?, withdrawn: Bool, essential: Bool }
type Number = Int where 0 <= it <= 4

fn is_allowed(listed: [Listed], at: Int) -> Bool {
  var earlier = listed[at].replaces
  for _ in listed {
    number = earlier else break
    if number == at or number == 4 { return false }
    earlier = listed[number].replaces
  }

  match listed.filter(other => other.replaces == at) {
    [] => not (listed[at].withdrawn and listed[at].essential)
    [newer] => not listed[at].withdrawn and (newer.essential or not listed[at].essential)
    else => false
  }
}

test "of all the ways to replace and withdraw four documents, just the mistakes are refused" {
  flags = each(0..256)
  for links in 0..6.pow(4) {
    listed = List.filled_by(4, at => Listed {
      replaces: Number.of(links / 6.pow(at) % 6),
      withdrawn: ((flags >> at) & 1) == 1,
      essential: ((flags >> (at + 4)) & 1) == 1,
    })

    documents = List.filled_by(4, at => Document {
      id: "d{at}",
      title: "Title",
      kind: :form,
      essential: listed[at].essential,
      text: ["words"],
      replaces: listed[at].replaces.map(number => "d{number}"),
      withdrawn: listed[at].withdrawn,
    })

    var is_accepted = true
    _ = Case.of(Appeal { title: "Appeal", argument: ["None."], documents }) catch _ {
      is_accepted = false
    }

    expect is_accepted == [0, 1, 2, 3].all(at => is_allowed(listed, at))
  }
}

test "a document that is described wrongly is refused" {
  expect refusal(source("x", "{letter},{letter}")) == "two documents have the id gp"

  (right, wrong, message) = each(
    (`"essential":true,`, "", "essential"),
    (`"essential"`, `"esential":true,"essential"`, "esential"),
    ("Dear", `De\far`, "control character"),
    ("GP letter", `GP\nletter`, "one line"),
    (`"gp"`, `"g p"`, "lower-case"),
    (`["Dear"]`, "[]", "can't be empty"),
    (`"text"`, `"stand_in":{"seconds":-1},"text"`, "can't be negative"),
  )
  expect refusal(source("x", letter.replace(right, wrong))).contains(message)
}

fn numbered(value: Str) -> Text {
  source("x").replace(`"argument"`, "\"case_number\":{value},\"argument\"")
}

test "a case number is optional, and is a text of 1 to 30 characters" {
  expect parse(each(source("x"), numbered("null"))).appeal.case_number is none

  number = "7".repeat(each(1, 30))
  expect parse(numbered(json.quote(number))).appeal.case_number == number

  wrong = each(json.quote(""), json.quote("7".repeat(31)), "7", `["7"]`)
  expect refusal(numbered(wrong)).contains("case_number")
}

test "a case number has only ASCII letters, digits, slashes, hyphens and full stops" {
  allowed = "ABCDEFGHIJKLMNOPQRSTUVWXYZabcdefghijklmnopqrstuvwxyz0123456789/-."
  character = "{Char(u8(each(0..256)))}"
  answer = refusal(numbered(json.quote(each("{character}SC", "SC{character}"))))
  expect if allowed.contains(character) {
    answer == "accepted"
  } else {
    answer.contains("case_number")
  }
}

test "a damaged case file is read or refused, and never panics" (position: u16, new_byte: u8?) {
  var damaged = source(`See {gp} and {gp:1-2}.`).into_bytes()
  at = Int(position) % damaged.size
  if new_byte is some(byte) { damaged[at] = byte } else { damaged.truncate(at) }
  _ = parse(damaged) catch _ { return }
}
