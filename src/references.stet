// Turns a citation of a document's own pages into the numbers that they have in the bundle.
import ./appeal { Citation }
import ./marking { Mark }
import ./numbering { Bundle, PageNumber, Section }

// The pages that are numbered from `first` to `last`.
pub data Span { first: PageNumber, last: PageNumber }

pub type Reference = pages(Span) | gap(Span)

Span is Shown {
  fn text(self) -> Text {
    if @first == @last { "{@first}" } else { "{@first}-{@last}" }
  }
}

pub fn Span.in_words(self) -> Text {
  if @first == @last { "page {self}" } else { "pages {self}" }
}

// `mark` is the cited document's.
pub fn Reference.in_words(self, mark: Mark?) -> Text {
  claim if mark == :replaced { result.ends_with("[replaced]") }
  claim if mark == :withdrawn { result.ends_with("[withdrawn]") }

  match self {
    :pages(span) | :gap(span) if mark is some(found) => "{span.in_words()} [{found.name}]"
    :pages(span) => span.in_words()
    :gap(span) => "[missing: see the gap at {span.in_words()}]"
  }
}

// A reader who turns to the span finds pages `from` to `to` of the section at `at`, and no others.
spec fn leads_to(bundle: Bundle, span: Span, at: Int, from: Int, to: Int) -> Bool {
  0 <= at < bundle.sections.size
    and 1 <= from <= to <= bundle.sections[at].size()
    and bundle.sections[at].is_numbered(from, span.first)
    and bundle.sections[at].is_numbered(to, span.last)
    and every other, section in bundle.sections {
      every page in 1..=section.size() {
        span.includes(section.base_of(page), section.suffix_of(page))
          == (other == at and from <= page <= to)
      }
    }
}

spec fn Span.includes(self, base: Int, suffix: Int) -> Bool {
  (@first.base < base or (@first.base == base and @first.suffix <= suffix))
    and (base < @last.base or (base == @last.base and suffix <= @last.suffix))
}

fn span_of(bundle: Bundle, at: Int, from: Int, to: Int) -> Span {
  require 0 <= at < bundle.sections.size and 1 <= from <= to <= bundle.sections[at].size()
  claim leads_to(bundle, result, at, from, to)

  section = bundle.sections[at]
  Span { first: section.number_of(from), last: section.number_of(to) }
}

// All the pages of the section at `at`.
pub fn whole(bundle: Bundle, at: Int) -> Span {
  require 0 <= at < bundle.sections.size
  claim leads_to(bundle, result, at, 1, bundle.sections[at].size())

  span_of(bundle, at, 1, bundle.sections[at].size())
}

// Returns none if the bundle doesn't have the cited pages, and has no gap sheet in their place.
pub fn refer(bundle: Bundle, citation: Citation) -> Reference? {
  claim if result is some(:pages(span)) {
    any at in 0..bundle.sections.size {
      bundle.sections[at].content.part == :document(citation.id) and match citation.pages {
        some(range) => leads_to(bundle, span, at, range.from, range.to)
        none => leads_to(bundle, span, at, 1, bundle.sections[at].size())
      }
    }
  }

  claim if result is some(:gap(span)) {
    not bundle.has(:document(citation.id)) and any at in 0..bundle.sections.size {
      bundle.sections[at].content.part == :gap(citation.id)
        and leads_to(bundle, span, at, 1, bundle.sections[at].size())
    }
  }

  claim (result is none) == match bundle.find(:document(citation.id)) {
    some(section) => citation.pages is some(range) and range.to > section.size()
    none => not bundle.has(:gap(citation.id))
  }

  at = bundle.position_of(:document(citation.id))
    else return :gap(whole(bundle, try bundle.position_of(:gap(citation.id))))

  range = citation.pages else return :pages(whole(bundle, at))
  if range.to > bundle.sections[at].size() { return none }
  :pages(span_of(bundle, at, range.from, range.to))
}

// Pages that are added for other documents don't change a citation's reference.
pub proof fn reference_stays(sent: Bundle, next: Bundle, citation: Citation) {
  require next.has_each_part_once() and next.only_adds_to(sent)
  require every section in next.sections {
    if section.content.part is :document(id) | :gap(id) and id == citation.id {
      sent.sections.has(section)
    }
  }

  claim refer(next, citation) == refer(sent, citation)
}
