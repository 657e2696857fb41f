// Groups identical pieces, so that each kind is cut or sewn in one go.
//
// Two pieces are identical if one can be turned to match the other in its fabrics, sizes, order of
// seams and pressing. A mirror image doesn't count, since fabric has a right side.
import ./geometry { Rect, Turns }
import ./layout { Layout, PieceId }
import ./plan { Plan }
import ./pressing { Pressing }

// A piece of the blocks that are pressed one way. `way` is a position in the top's ways.
pub data Member { way: Size, id: PieceId }

// The first member stands for the rest.
pub data Batch { members: List<Member> }

// The batch that a piece comes from, and the quarter turns clockwise that put it in place.
pub data Source { batch: Size, turns: Turns }

pub type Batches {
  // Patches come first, by fabric. Each unit comes after the batches that it's made from.
  pub readonly all: List<Batch>,
  // By way, and then by piece.
  pub readonly sources: List<List<Source>>,
  // Whole blocks have batches of their own, even while they're unfinished. This has the way that
  // stands for each, and `blocks` has the one that goes in each place of the top.
  pub readonly block_ways: List<Size>,
  pub readonly blocks: List<Source>,
}

// What a piece is like when it's turned one way. Equal forms are given the same number.
type Form = patch(fabric: Size, shape: Rect) | sewn(pressed_toward: Part, other: Part)

type Part { form: Size, place: Rect }

pub fn Batches.new(plan: Plan) -> Batches {
  var numbers = Map<Form, Size>(), forms = List<List<[Size; 4]>>()
  for way in plan.top.ways { forms.push(number_forms(plan.layout, way, edit numbers)) }

  var all = List<Batch>(), batch_by_form = Map<Size, Source>()
  for member in working_order(plan) {
    turned = forms[member.way][member.id]
    if batch_by_form.get(turned[0]) is some(source) {
      all[source.batch].members.push(member)
      continue
    }

    for turns, form in turned {
      _ = batch_by_form.get_or_insert(form, Source { batch: all.size, turns })
    }

    all.push(Batch { members: [member] })
  }

  sources = forms.map(pieces => pieces.map(turned => batch_by_form[turned[0]]))
  var batches = Batches { all, sources, block_ways: [], blocks: [] }
  batches.place_blocks(plan)
  batches
}

fn Batches.place_blocks(edit self, plan: Plan) {
  for block, way in plan.top.way_of {
    // A finished block may be one that's pressed another way, turned.
    var example = way, turns = plan.layout.block.quilt.map(quilt => quilt.turns_of(block)) else 0
    if plan.layout.loose is [whole] {
      source = @sources[way][whole]
      (example, turns) = (@all[source.batch].members[0].way, (turns + source.turns) % 4)
    }

    batch = @block_ways.find(example) else @block_ways.size
    @block_ways.push_unique(example)
    @blocks.push(Source { batch, turns })
  }
}

// Returns each piece's form after 0 to 3 quarter turns.
fn number_forms(layout: Layout, way: Pressing, edit numbers: Map<Form, Size>) -> List<[Size; 4]> {
  pieces = layout.pieces
  var forms: List<[Size; 4]> = List.filled(pieces.size, [0; 4])
  for id, piece in reverse pieces {
    for turns in 0..4 {
      form: Form = match piece.kind {
        :patch(patch) =>
          :patch(layout.block.fabric_of(patch), piece.bounds.within(piece.bounds, turns))
        :sewn(seam) => {
          side = way.side(id)
          parts = [seam.part(side), seam.part(side.other())].map(part => {
            Part {
              form: forms[part][turns],
              place: pieces[part].bounds.within(piece.bounds, turns),
            }
          })

          :sewn(parts[0], parts[1])
        }
      }

      unused = numbers.size
      forms[id][turns] = numbers.get_or_insert(form, unused)
    }
  }

  forms
}

// Units go in rounds, with all the pairs first, so that a round can be chain pieced and then
// pressed.
fn working_order(plan: Plan) -> List<Member> {
  pieces = plan.layout.pieces
  var rounds = List.filled(pieces.size, 0)
  for id, piece in reverse pieces {
    if piece.kind is :sewn(seam) {
      rounds[id] = max(rounds[seam.first], rounds[seam.second]) + 1
    }
  }

  members = List.filled_by(plan.top.ways.size * pieces.size, at => {
    Member { way: at / pieces.size, id: at % pieces.size }
  })

  members.sorted_by(member => match pieces[member.id].kind {
    :patch(patch) => (0, plan.layout.block.fabric_of(patch), patch)
    :sewn(_) => (rounds[member.id], member.way, member.id)
  })
}
