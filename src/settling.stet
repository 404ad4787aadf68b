// Settles the page numbers. The index and the argument come before the pages that they cite, so
// their lengths move those numbers, and longer numbers can lengthen them in turn.
import ./front_matter { argument_pages, index_pages }
import ./marking
import ./numbering { Bundle, Content, Pages, Part }
import ./planning { Edition, Plan, can_be_built_on }

pub data Settled { edition: Edition, rounds: Int }

// The bundle has the plan's parts, with its case number, and no others. It leaves the sent pages as
// they were.
pub spec fn follows_plan(bundle: Bundle, plan: Plan) -> Bool {
  (plan.sent.sections.is_empty() or bundle.only_adds_to(plan.sent))
    and (every section in bundle.sections {
      plan.sent.sections.has(section)
        or (plan.adds(section.content.part)
          and section.content.case_number == plan.case.appeal.case_number)
    })
    and every exhibit in plan.exhibits { bundle.holds(exhibit.content.part, exhibit.content.pages) }
}

fn lay_out(plan: Plan, index: Pages, argument: Pages) -> Bundle {
  proved require plan.is_sound()
  claim follows_plan(result, plan)
  claim can_be_built_on(result, plan.edition)
  claim result.holds(:index(plan.edition), index)
  claim if plan.has_argument { result.holds(:argument(plan.edition), argument) }

  var bundle = copy plan.sent
  edition_label = if plan.edition == 1 { "" } else { ", edition {plan.edition}" }
  case_number = plan.case.appeal.case_number
  new_index = Content {
    part: :index(plan.edition),
    title: "Index{edition_label}",
    case_number,
    pages: index,
  }

  place(edit bundle, plan, new_index, follows: :index(1))
  if plan.has_argument {
    new_argument = Content {
      part: :argument(plan.edition),
      title: "Argument{edition_label}",
      case_number,
      pages: argument,
    }

    place(edit bundle, plan, new_argument, follows: :argument(1))
  }

  for exhibit in plan.exhibits {
    invariant can_be_built_on(bundle, plan.edition)

    place(edit bundle, plan, exhibit.content, exhibit.follows)
  }

  bundle
}

fn place(edit bundle: Bundle, plan: Plan, content: Content, follows: Part) {
  proved require bundle.has_each_part_once() and not bundle.has(content.part)
  claim bundle.has_each_part_once()
  claim every section in bundle.sections {
    section.content == content or (old bundle.sections).has(section)
  }

  claim bundle.holds(content.part, content.pages)
  claim every section in old bundle.sections { bundle.sections.has(section) }
  claim if not plan.sent.sections.is_empty() { bundle.only_adds_to(old bundle) }

  if plan.sent.sections.is_empty() { return bundle.append(content) }
  bundle.insert(bundle.position_of(follows) else panic("it follows a part that's there"), content)
}

// The bundle with an empty page each for its new index and argument. It has the right exhibits, but
// not yet the right numbers.
pub fn rough_bundle(plan: Plan) -> Bundle {
  proved require plan.is_sound()

  lay_out(plan, [[]], [[]])
}

// Writes the index and the argument again and again, until they're the ones that were numbered.
// A round only lengthens them if the last one made some number longer, so there are few.
pub fn settle(plan: Plan) -> Settled {
  proved require plan.is_sound()
  spec final = result.edition.bundle
  claim follows_plan(final, plan)
  claim result.edition.is_sound()
  claim result.edition.number == plan.edition and result.edition.appeal == plan.case.appeal
  claim every id: Text {
    marking.mark_of(id, plan.case.appeal, final) == plan.planned_mark(id)
  }

  // The index and the argument in the bundle are the ones written from its own, final numbers.
  claim final.holds(:index(plan.edition), index_pages(plan.case, final, plan.edition))
  claim if plan.has_argument {
    final.holds(:argument(plan.edition), argument_pages(plan.case, final, plan.edition))
  }

  var index: Pages = [[]], argument: Pages = [[]], rounds = 0
  loop {
    rounds += 1
    bundle = lay_out(plan, index, argument)
    new_index = index_pages(plan.case, bundle, plan.edition)
    new_argument = if plan.has_argument {
      argument_pages(plan.case, bundle, plan.edition)
    } else {
      argument
    }

    if new_index == index and new_argument == argument {
      return Settled {
        edition: Edition { number: plan.edition, appeal: plan.case.appeal, bundle },
        rounds,
      }
    }

    index = new_index
    argument = new_argument
  }
}
