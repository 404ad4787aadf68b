import sim
import ./appeal { Script }
import ./stand_in { StandIn }

with Converter = StandIn {}

fn document(id: Str, stand_in: Script, essential: Bool = false) -> Document {
  Document { id, title: id, kind: :letter, essential, text: [id], stand_in }
}

fn converted(id: Str) -> Outcome { :converted([[id]]) }

// Returns the outcomes in the documents' order, and how long they took.
fn run(
  documents: [Document],
  converters: Int,
  allowed: Duration,
  attempt_limit: Duration = forever,
) -> (List<Outcome>, Duration) {
  sim.set_max_delay(0ms)
  start = Clock.monotonic()
  outcomes = convert_all(documents, 48, converters, attempt_limit, allowed, (_, _) => {})
  (documents.map(document => outcomes[document.id]), Clock.monotonic() - start)
}

test "documents convert at the same time" {
  documents = [
    document("a", Script { seconds: 3s }),
    document("b", Script { seconds: 1s }),
    document("c", Script { seconds: 2s }, essential: true),
  ]
  (converters, time) = each((3, 3s), (2, 3s), (1, 6s))
  expect run(documents, converters, 1m) == ([converted("a"), converted("b"), converted("c")], time)
}

test "each item of text begins a page, and a long one runs on" {
  long = Document { ..document("a", Script {}), text: ["1\n2\n3", "4"] }
  expect Converter.convert(long, 2, 1) == :converted([["1", "2"], ["3"], ["4"]])
}

test "a crash is tried again, up to three attempts, and a rejection isn't" {
  documents = [
    document("a", Script { crashes: 2 }),
    document("b", Script { crashes: 3 }),
    document("c", Script { ending: :rejects }),
  ]
  expect run(documents, 3, 1m).0 == [converted("a"), :failed(:crashed), :failed(:rejected)]
  expect Converter.convert.calls.size == 7
}

test "a converter that hangs is left behind at the cutoff, and can't starve an essential document" {
  documents = [
    document("a", Script { ending: :hangs }),
    document("b", Script {}),
    document("c", Script { seconds: 1s }, essential: true),
  ]
  expect run(documents, 1, 10s)
    == ([:failed(:unfinished), :failed(:not_started), converted("c")], 10s)
}

test "the cutoff holds while waiting to try again" {
  expect run([document("a", Script { crashes: 1 })], 1, 50ms) == ([:failed(:unfinished)], 50ms)
}

test "an attempt is stopped at the limit, frees its converter and isn't tried again" {
  documents = [document("a", Script { ending: :hangs }), document("b", Script { seconds: 1s })]
  expect run(documents, 1, 1m, attempt_limit: 2s) == ([:failed(:stopped), converted("b")], 3s)
  expect Converter.convert.calls.size == 2
}

test "the pause between attempts doesn't count towards the limit" {
  documents = [document("a", Script { seconds: 40ms, crashes: 2 })]
  expect run(documents, 1, 1m, attempt_limit: 50ms).0 == [converted("a")]
}

test "if the cutoff comes before the limit, that's the reason" {
  documents = ["a", "b", "c"].map(id => document(id, Script { ending: :hangs }))
  expect run(documents, 1, 3s, attempt_limit: 2s)
    == ([:failed(:stopped), :failed(:unfinished), :failed(:not_started)], 3s)
}

test "however the converters behave, the answer is on time and no pages go astray" (
  scripts: List<(Script, Bool)>,
  converters: u8,
) {
  documents = List.filled_by(scripts.size, at => document("d{at}", scripts[at].0, scripts[at].1))
  (outcomes, time) = run(documents, Int(converters) + 1, 10s)
  expect time <= 10s and outcomes.size == documents.size
  for at, outcome in outcomes {
    expect outcome is :failed(_) or outcome == converted("d{at}")
  }
}

test "lost and late replies can't put one document's pages in another's place" {
  documents = ["a", "b", "c"].map(id => document(id, Script { seconds: 1s, crashes: 1 }))
  outcomes = simulate(() => convert_all(documents, 48, 2, forever, 5s, (_, _) => {}))
  expect outcomes.size == 3
  for id, outcome in outcomes { expect outcome is :failed(_) or outcome == converted(id) }
}
