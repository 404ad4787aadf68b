// Settles the page numbers. The index and the argument come before the pages that they cite, so
// their lengths move those numbers, and longer numbers can lengthen them in turn.
import ./appeal { Case }
import ./front_matter { argument_pages, index_pages }
import ./numbering { Bundle, Content, Pages }

// All that goes into a bundle, apart from its index and its argument.
pub data Plan { case: Case, exhibits: List<Content> }

pub data Settled { bundle: Bundle, rounds: Int }

fn Plan.lay_out(self, index: Pages, argument: Pages) -> Bundle {
  var bundle = Bundle.new()
  bundle.append(Content { part: :index(1), title: "Index", pages: index })
  bundle.append(Content { part: :argument(1), title: "Argument", pages: argument })
  for exhibit in @exhibits { bundle.append(exhibit) }
  bundle
}

// The bundle with an empty page each for its index and its argument. It has the right exhibits, but
// not yet the right numbers.
pub fn Plan.rough_bundle(self) -> Bundle { @lay_out([[]], [[]]) }

// Writes the index and the argument again and again, until they're the ones that were numbered.
// A round only lengthens them if the last one put more digits in some number, so there are few.
pub fn settle(plan: Plan) -> Settled {
  var index: Pages = [[]], argument: Pages = [[]], rounds = 0
  loop {
    rounds += 1
    bundle = plan.lay_out(index, argument)
    new_index = index_pages(plan.case, bundle, 1)
    new_argument = argument_pages(plan.case, bundle, 1)
    if new_index == index and new_argument == argument { return Settled { bundle, rounds } }

    index = new_index
    argument = new_argument
  }
}
