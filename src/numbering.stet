// Page numbers, and the bundle that hands them out. Only this module can number a page.
import json { Json }
import ./appeal { CaseNumber }

// Page 12 has the suffix 0, page 12A has 1, and page 12AA has 27.
pub data PageNumber { base: Size, suffix: Size = 0 }

pub PageNumber is Json

PageNumber is Shown {
  fn text(self) -> Text {
    var letters = "", left: Int = @suffix
    while left > 0 {
      letters.insert(0, "{Char(u8((left - 1) % 26) + 'A')}")
      left = (left - 1) / 26
    }

    "{@base}{letters}"
  }
}

// The lines on one page, without its heading.
pub type Page = List<Text>
pub type Pages = List<Page> where it.size >= 1

// What a run of pages is. A gap is the sheet that stands where a missing document belongs.
pub type Part = index(edition: Int) | argument(edition: Int) | document(id: Text) | gap(id: Text)

// Each part has its own case number, so that a later edit of the case file changes no sent page.
pub data Content { part: Part, title: Text, case_number: CaseNumber? = none, pages: Pages }

// Content with its place in the bundle. Its pages run 12, 13, 14, or else 12A, 12B, 12C.
pub data Section { content: Content, first: PageNumber }

pub fn Section.size(self) -> Int { @content.pages.size }

// The two halves of a page's number, for claims.
pub spec fn Section.base_of(self, page: Int) -> Int {
  if @first.suffix == 0 { @first.base + page - 1 } else { @first.base }
}

pub spec fn Section.suffix_of(self, page: Int) -> Int {
  if @first.suffix == 0 { 0 } else { @first.suffix + page - 1 }
}

pub spec fn Section.is_numbered(self, page: Int, number: PageNumber) -> Bool {
  number.base == @base_of(page) and number.suffix == @suffix_of(page)
}

// The number that's printed on this section's page, where its own first page is 1.
pub fn Section.number_of(self, page: Int) -> PageNumber {
  require 1 <= page <= @size()
  claim @is_numbered(page, result)

  if @first.suffix == 0 {
    PageNumber { base: @first.base + page - 1 }
  } else {
    PageNumber { base: @first.base, suffix: @first.suffix + page - 1 }
  }
}

pub fn Section.last(self) -> PageNumber { @number_of(@size()) }

// Whether all of this section's numbers come before `number`.
fn Section.ends_before(self, number: PageNumber) -> Bool {
  if @first.suffix == 0 {
    end = @first.base + @size() - 1
    end < number.base or (end == number.base and number.suffix > 0)
  } else {
    @first.base < number.base
      or (@first.base == number.base and @first.suffix + @size() <= number.suffix)
  }
}

pub type Bundle { pub readonly sections: List<Section> = [] }
  // allow(slow-guard): A bundle has a section for each document, and it's read once in a run.
  claim every later in 0..@sections.size {
    every earlier in 0..later { @sections[earlier].ends_before(@sections[later].first) }
  }

pub Bundle is Json

pub fn Bundle.new() -> Bundle {
  claim result.sections.is_empty()

  Bundle {}
}

// No two pages have the same number, and the numbers rise from front to back.
pub proof fn numbers_rise(bundle: Bundle, a: Int, a_page: Int, b: Int, b_page: Int) {
  require 0 <= a <= b < bundle.sections.size, a < b or a_page < b_page
  require 1 <= a_page <= bundle.sections[a].size(), 1 <= b_page <= bundle.sections[b].size()

  spec front = bundle.sections[a]
  spec back = bundle.sections[b]
  claim front.base_of(a_page) <= back.base_of(b_page)
  claim if front.base_of(a_page) == back.base_of(b_page) {
    front.suffix_of(a_page) < back.suffix_of(b_page)
  }
}

pub fn Bundle.position_of(self, part: Part) -> Size? {
  @sections.find_where(section => section.content.part == part)
}

pub fn Bundle.has(self, part: Part) -> Bool {
  claim result == any section in @sections { section.content.part == part }

  @position_of(part) is not none
}

pub fn Bundle.find(self, part: Part) -> read Section? {
  claim (result is not none) == @has(part)
  claim if result is some(section) { section.content.part == part and @sections.has(section) }

  @sections[try @position_of(part)]
}

pub spec fn Bundle.has_each_part_once(self) -> Bool {
  every later in 0..@sections.size {
    every earlier in 0..later {
      @sections[earlier].content.part != @sections[later].content.part
    }
  }
}

pub fn Bundle.repeats_a_part(self) -> Bool {
  claim result == not @has_each_part_once()

  var seen = Set<Part>()
  for section in @sections {
    if not seen.add(section.content.part) { return true }
  }

  false
}

// Adds pages at the back, with the next plain numbers. This is for a bundle that hasn't been sent.
pub fn Bundle.append(edit self, take content: Content) {
  claim @sections.size == (old @sections).size + 1
  claim @sections[..@sections.size - 1] == old @sections
  claim @sections[@sections.size - 1].content == old content

  base = if @sections.last() is some(section) { section.last().base + 1 } else { 1 }
  @sections.push(Section { content, first: PageNumber { base } })
}

// Adds pages behind the section at `after`, with suffixed numbers, and renumbers nothing. If other
// suffixed pages are there already, these go behind them, since no number is left in between.
pub fn Bundle.insert(edit self, after: Int, take content: Content) {
  require 0 <= after < @sections.size
  claim any at in after + 1..@sections.size {
    @sections[..at] + @sections[at + 1..] == old @sections
      and @sections[at].content == old content
      and @sections[at].first.suffix > 0
  }

  var at = after + 1
  while at < @sections.size and @sections[at].first.base == @sections[at - 1].last().base {
    at += 1
  }

  last = @sections[at - 1].last()
  @sections.insert(at, Section { content, first: PageNumber { ..last, suffix: last.suffix + 1 } })
}

// Every sent page is still there, with its number and its words, and any other page has a suffix.
pub spec fn Bundle.only_adds_to(self, sent: Bundle) -> Bool {
  (every section in sent.sections { @sections.has(section) })
    and every section in @sections { section.first.suffix > 0 or sent.sections.has(section) }
}

pub spec fn Bundle.holds(self, part: Part, pages: Pages) -> Bool {
  any section in @sections {
    section.content.part == part and section.content.pages == pages
  }
}
