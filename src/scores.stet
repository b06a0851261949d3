// Scores a puzzle, so that the search can choose among those that are fit to set.
import ./chains { Chain }
import ./figures { Edge, Figure }

// A good puzzle uses many facts and all of its figure, has few givens, and has an answer that can't
// be copied from one of them.
pub fn merit(chain: Chain, figure: Figure) -> Int {
  facts = count_main_facts(chain)
  idle_edges = count_idle_edges(chain, figure)
  is_copied = chain.givens.any(given => given.degrees() == chain.target().degrees())
  3 * facts - 5 * idle_edges - max(chain.givens.size, 2) - if is_copied { 6 } else { 0 }
}

// Only a step's first fact counts. The one step that has a second goes between an isosceles
// triangle's apex and a base angle, and cites `triangle` in passing. If that counted too, this one
// deduction would score as much as two different ones.
fn count_main_facts(chain: Chain) -> Int {
  Set.of(chain.steps.map(step => step.relation.reason.facts()[0])).size
}

pub fn count_idle_edges(chain: Chain, figure: Figure) -> Int {
  figure.edges.count(edge => not is_used(edge, chain, figure))
}

fn is_used(edge: Edge, chain: Chain, figure: Figure) -> Bool {
  for step in chain.steps {
    is_in_shape = match step.relation.reason {
      :square(corners) => corners.has(edge.from) and corners.has(edge.to) and edge.ticks > 0
      :equilateral(corners) => corners.has(edge.from) and corners.has(edge.to)
      else => false
    }

    if is_in_shape { return true }
    for angle in step.relation.angles() {
      arms = figure.walk(angle.vertex, angle.from) + figure.walk(angle.vertex, angle.to)
      if arms.has(edge) or arms.has(edge.reversed()) { return true }
    }
  }

  false
}
