// Compiles HTML templates, and renders records into pages with each value escaped for its place.

// A panic would end the server that calls us.
must only panic explicitly

import ./src/compiler
import ./src/flow { is_well_nested, steps_nest }
import ./src/models/draft { a_record_has_one_outcome, is_deserved, is_page }
import ./src/plan { Plan }
import ./src/refusal { Refusal }
import ./src/renderer
import ./src/schemes { Schemes }
import ./src/values { Field, RenderError }
import ./src/walk { Fragment }

// A compiled template. It keeps no pointer to its source, and any number of threads may render it
// at once.
pub type Template { plan: Plan }
  claim @plan.context().place == :text
  claim is_well_nested(@plan.steps)

// Compiles a template. `schemes` names those that a link with a blank in it may have, such as
// "https". A relative link needs none. `size_limit` is for the source, in which a fragment counts
// each time that it's used.
export fn compile(source: [u8], fragments: [Fragment], schemes: [[u8]], size_limit: u64) -> Template
    fails Refusal {
  claim if succeeds { result.plan.schemes.are(schemes) }

  approved = Schemes.of(schemes) else fail Refusal { reason: :bad_scheme }
  plan = compiler.compile(source, fragments, approved, size_limit)
  if not steps_nest(plan.steps) { panic("the compiler's blocks nest") }
  Template { plan }
}

// Returns the whole page, in UTF-8 and at most `size_limit` bytes long, or fails with none of it.
export fn Template.render(self, record: [Field], size_limit: u64) -> List<u8> fails RenderError {
  // Taking a record from C uses stack for each level of it. The renderer's claim has no exception.
  claim never panics except ["deep values"]
  claim terminates
  claim if succeeds { result.size <= size_limit }
  claim if succeeds { is_page(result, @plan, record) }
  claim if fails error { is_deserved(error, @plan, record, size_limit) }

  // A page that fits is rendered, and one that doesn't is too_large.
  claim every page: List<u8> {
    if is_page(page, @plan, record) {
      if page.size <= size_limit { succeeds and result == page } else { fails :too_large }
    }
  } by {
    a_record_has_one_outcome(page, @plan, record, size_limit)
  }

  // The page is the very one that the renderer's claims are about.
  claim if succeeds and renderer.render(@plan, record, size_limit) returns page {
    result == page.bytes
  }

  renderer.render(@plan, record, size_limit).into_bytes()
}
