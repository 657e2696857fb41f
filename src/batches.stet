// Groups identical pieces, so that each kind is cut or sewn in one go.
//
// Two pieces are identical if one can be turned to match the other in its fabrics, sizes, order of
// seams and pressing. A mirror image doesn't count, since fabric has a right side.
import ./geometry { Rect }
import ./layout { PieceId }
import ./plan { Plan }

// The first piece stands for the rest.
pub data Batch { pieces: List<PieceId> }

// The batch that a piece comes from, and the quarter turns clockwise that put it in place.
pub data Source { batch: Size, turns: Size }

// Patches come first, by fabric. Each unit comes after the batches that it's made from.
pub type Batches { pub readonly all: List<Batch>, pub readonly sources: List<Source> }

// What a piece is like when it's turned one way. Equal forms are given the same number.
type Form = patch(fabric: Size, shape: Rect) | sewn(pressed_toward: Part, other: Part)

type Part { form: Size, place: Rect }

pub fn Batches.new(plan: Plan) -> Batches {
  forms = number_forms(plan)
  var all = List<Batch>(), batch_by_form = Map<Size, Source>()
  for id in working_order(plan) {
    if batch_by_form.get(forms[id][0]) is some(source) {
      all[source.batch].pieces.push(id)
      continue
    }

    for turns, form in forms[id] {
      _ = batch_by_form.get_or_insert(form, Source { batch: all.size, turns })
    }

    all.push(Batch { pieces: [id] })
  }

  Batches { all, sources: forms.map(turned => batch_by_form[turned[0]]) }
}

// Returns each piece's form after 0 to 3 quarter turns.
fn number_forms(plan: Plan) -> List<[Size; 4]> {
  pieces = plan.layout.pieces
  var forms: List<[Size; 4]> = List.filled(pieces.size, [0; 4]), numbers = Map<Form, Size>()
  for id, piece in reverse pieces {
    for turns in 0..4 {
      form: Form = match piece.kind {
        :patch(patch) =>
          :patch(plan.layout.block.fabric_of(patch), piece.bounds.within(piece.bounds, turns))
        :sewn(seam) => {
          side = plan.pressing().side(id)
          parts = [seam.part(side), seam.part(side.other())].map(part => {
            Part {
              form: forms[part][turns],
              place: pieces[part].bounds.within(piece.bounds, turns),
            }
          })

          :sewn(parts[0], parts[1])
        }
      }

      unused = numbers.size
      forms[id][turns] = numbers.get_or_insert(form, unused)
    }
  }

  forms
}

// Units go in rounds, with all the pairs first, so that a round can be chain pieced and then
// pressed.
fn working_order(plan: Plan) -> List<PieceId> {
  pieces = plan.layout.pieces
  var rounds = List.filled(pieces.size, 0)
  for id, piece in reverse pieces {
    if piece.kind is :sewn(seam) {
      rounds[id] = max(rounds[seam.first], rounds[seam.second]) + 1
    }
  }

  List.filled_by(pieces.size, id => PieceId(id)).sorted_by(id => match pieces[id].kind {
    :patch(patch) => (0, plan.layout.block.fabric_of(patch), patch)
    :sewn(_) => (rounds[id], 0, id)
  })
}
