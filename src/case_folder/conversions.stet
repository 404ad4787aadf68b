// Where a draft keeps its conversions for the next build. They're all in kept-pages.json if it has
// one, and otherwise all in edition.json.
//
//     a draft with no bundle                               kept-pages.json
//     a ready draft that leaves out some converted pages   kept-pages.json
//     any other ready draft                                edition.json
part of case_folder

// What kept-pages.json should hold, or none if the draft needs no such file. `record` is the
// draft's, if it has a bundle.
fn kept_pages_for(record: read Edition?, case: Case, outcomes: Map<Text, Outcome>) -> Kept? {
  if record is some(edition) and not leaves_out_pages(edition, case, outcomes) { return none }
  Kept.among(case, outcomes)
}

// A ready draft's record has every document that was converted, unless one was converted for a gap
// that has since been withdrawn. That can be taken back until it's sent, so the pages are kept.
fn leaves_out_pages(edition: Edition, case: Case, outcomes: Map<Text, Outcome>) -> Bool {
  case.appeal.documents.any(document => {
    document.withdrawn
      and outcomes.has(document.id)
      and not edition.bundle.has(:document(document.id))
  })
}

// The last build's conversions that are still good. A draft that can't be read mustn't stop the
// build that replaces it.
pub fn CaseFolder.kept_outcomes(self, case: Case) -> Map<Text, Outcome> {
  kept = @read_kept() catch e {
    Messages.add("bundle: not using the last draft: {e}")
    return Map()
  }

  (kept else return Map()).outcomes_for(case)
}

// What isn't an ordinary file doesn't count, since the build will set it aside.
fn CaseFolder.read_kept(self) -> Kept? {
  if @read_if_ordinary(in_draft(:kept)) is some(saved) {
    return decode<Kept>(saved, in_draft(:kept))
  }

  record = try @read_if_ordinary(in_draft(:record))
  Kept.in_draft(decode_edition(record, in_draft(:record)))
}
