import time
import ./appeal { Appeal, Document }
import ./conversion { Outcome }
import ./planning { Edition }
import ./verdict

// What has become of a document since its gap sheet was sent.
data Revision { title: Bool, kind: Bool, date: Bool, fate: Fate }
type Fate = still_missing | arrived | taken_out

fn edition(
  argument: Str,
  documents: [Document],
  sent: Edition?,
  outcomes: Map<Text, Outcome>,
) -> Edition {
  case = Case.of(Appeal { title: "Appeal", argument: [argument], documents })
  :ready(settled) = verdict.decide(case, sent, outcomes) else panic("it isn't ready")
  settled.edition
}

test "a new index gives each gap its sheet's name, and today's name if that's another" (
  revisions: [Revision; 3],
) {
  was = List.filled_by(3, at => {
    Document { id: "d{at}", title: "Old {at}", kind: :letter, essential: false, text: ["words"] }
  })

  var outcomes: Map<Text, Outcome> =
    Map.of(was, document => (document.id, Outcome.failed(:rejected)))
  first = edition("First.", was, none, outcomes)

  var now = List<Document>(), rows = ""
  for at, revision in revisions {
    var document = copy was[at]
    if revision.title { document.title = "New {at}" }
    if revision.kind { document.kind = :form }
    if revision.date { document.date = time.date(Moment.from_ms(0)) }
    name =
      "{document.title} ({document.kind.name}{if revision.date { ", 1970-01-01" } else { "" }})"

    page = at + 3
    rows += " {page} GAP: Old {at} (letter)"
    match revision.fate {
      :still_missing => if document != was[at] { rows += ". Now called {name}." }
      :arrived => {
        outcomes[document.id] = :converted([["words"]])
        rows += ". Replaced by page {page}A. {page}A {name}"
      }
      :taken_out => continue
    }

    now.push(document)
  }

  second = edition("Second.", now, first, outcomes)
  index = second.bundle.find(:index(2)) else panic("each edition has an index")
  expect index.content.pages[0].join(" ").words().list().join(" ").ends_with(rows)
}
