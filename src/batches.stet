// Groups identical pieces, so that each kind is cut or sewn in one go. Whole blocks are grouped as
// well, even while they're unfinished, and those are the numbered batches that the quilter sees.
//
// Two pieces are identical if one can be turned to match the other in its fabrics, sizes, order of
// seams and pressing. A mirror image doesn't count, since fabric has a right side.
import ./geometry { Rect, Turns }
import ./layout { Layout, PieceId }
import ./plan { Plan }
import ./pressing { Pressing }

// A piece of the blocks that are pressed one way. `way` is a position in the top's ways.
pub data Member { way: Size, id: PieceId }

// The first member stands for the rest.
pub data PieceBatch { members: List<Member> }

// Its blocks are all pressed this way, or are turned copies of one that is.
pub data BlockBatch { way: Size }

// The batch that a piece comes from, and the quarter turns clockwise that put it in place.
pub data Source { piece_batch: Size, turns: Turns }

// The same for a block in the top.
pub data PlacedBlock { block_batch: Size, turns: Turns }

// A `piece_batch` is a position in `of_pieces`, and a `block_batch` is one in `of_blocks`.
pub type Batches {
  // Patches come first, by fabric. Each unit comes after the batches that it's made from.
  pub readonly of_pieces: List<PieceBatch>,
  // By way, and then by piece.
  pub readonly sources: List<List<Source>>,
  pub readonly of_blocks: List<BlockBatch>,
  // What goes in each place of the top.
  pub readonly placed: List<PlacedBlock>,
}

// What a piece is like when it's turned one way. Equal forms are given the same number.
type Form = patch(fabric: Size, shape: Rect) | sewn(pressed_toward: Part, other: Part)

type Part { form: Size, place: Rect }

pub fn Batches.new(plan: Plan) -> Batches {
  var numbers = Map<Form, Size>(), forms = List<List<[Size; 4]>>()
  for way in plan.top.ways { forms.push(number_forms(plan.layout, way, edit numbers)) }

  var of_pieces = List<PieceBatch>(), source_by_form = Map<Size, Source>()
  for member in working_order(plan) {
    turned = forms[member.way][member.id]
    if source_by_form.get(turned[0]) is some(source) {
      of_pieces[source.piece_batch].members.push(member)
      continue
    }

    for turns, form in turned {
      _ = source_by_form.get_or_insert(form, Source { piece_batch: of_pieces.size, turns })
    }

    of_pieces.push(PieceBatch { members: [member] })
  }

  sources = forms.map(pieces => pieces.map(turned => source_by_form[turned[0]]))
  var batches = Batches { of_pieces, sources, of_blocks: [], placed: [] }
  batches.place_blocks(plan)
  batches
}

// The piece that stands for its batch.
pub fn Batches.example(self, piece_batch: Size) -> Member { @of_pieces[piece_batch].members[0] }

// Returns the batch of blocks that this way stands for. There's none if its blocks are turned
// copies of another way's.
pub fn Batches.block_batch_of(self, way: Size) -> Size? { @of_blocks.find(BlockBatch { way }) }

fn Batches.place_blocks(edit self, plan: Plan) {
  for block, way in plan.top.way_of {
    // A finished block may be one that's pressed another way, turned.
    var example = way, turns = plan.layout.block.quilt.map(quilt => quilt.turns_of(block)) else 0
    if plan.layout.loose is [whole] {
      source = @sources[way][whole]
      (example, turns) = (@example(source.piece_batch).way, (turns + source.turns) % 4)
    }

    block_batch = @block_batch_of(example) else @of_blocks.size
    @of_blocks.push_unique(BlockBatch { way: example })
    @placed.push(PlacedBlock { block_batch, turns })
  }
}

// Returns each piece's form after 0 to 3 quarter turns.
fn number_forms(layout: Layout, way: Pressing, edit numbers: Map<Form, Size>) -> List<[Size; 4]> {
  pieces = layout.pieces
  var forms: List<[Size; 4]> = List.filled(pieces.size, [0; 4])
  for id, piece in reverse pieces {
    for turns in 0..4 {
      form: Form = match piece.kind {
        :patch(patch) =>
          :patch(layout.block.fabric_of(patch), piece.bounds.within(piece.bounds, turns))
        :sewn(seam) => {
          side = way.side(id)
          parts = [seam.part(side), seam.part(side.other())].map(part => {
            Part {
              form: forms[part][turns],
              place: pieces[part].bounds.within(piece.bounds, turns),
            }
          })

          :sewn(parts[0], parts[1])
        }
      }

      unused = numbers.size
      forms[id][turns] = numbers.get_or_insert(form, unused)
    }
  }

  forms
}

// Units go in rounds, with all the pairs first, so that a round can be chain pieced and then
// pressed.
fn working_order(plan: Plan) -> List<Member> {
  pieces = plan.layout.pieces
  var rounds = List.filled(pieces.size, 0)
  for id, piece in reverse pieces {
    if piece.kind is :sewn(seam) {
      rounds[id] = max(rounds[seam.first], rounds[seam.second]) + 1
    }
  }

  members = List.filled_by(plan.top.ways.size * pieces.size, at => {
    Member { way: at / pieces.size, id: at % pieces.size }
  })

  members.sorted_by(member => match pieces[member.id].kind {
    :patch(patch) => (0, plan.layout.block.fabric_of(patch), patch)
    :sewn(_) => (rounds[member.id], member.way, member.id)
  })
}
