// The saved file: the steps for the quilter to read, and then the outline for the program to read.
//
// The outline has a line for each loose piece, such as ((A + B) < C). A seam is +, or < or > if the
// quilter chose to press it toward the first part or the second. Any lines after it are her notes.
import scan
import ./block { Block }
import ./layout { Layout, PieceId }
import ./outline { Outline, Side, Unit }
import ./plan { Plan }
import ./sheet

const outline_heading = "\nOUTLINE (quilt reads this to carry on where you left off)\n"
const name_bytes = ascii_set_where(byte => byte is 'A'..='Z' | 'a'..='z' | '0'..='9')
const line_ends = ascii_set("\r\n")

table Sign      | text: Str | chosen: Side? {
  plain         | "+"       | none
  toward_first  | "<"       | :first
  toward_second | ">"       | :second
}

pub table Problem | message: LogLine {
  not_steps       | "it isn't a file of sewing steps"
  other_block     | "its outline doesn't fit this block"
}

pub fn write(plan: Plan) -> Text {
  var text = sheet.lines(plan).join("\n") + "\n" + outline_heading
  for id in plan.layout.loose {
    write_piece(edit text, plan.layout, id)
    text.add("\n")
  }

  text
}

fn write_piece(edit text: Text, layout: Layout, id: PieceId) {
  :sewn(seam) = layout.pieces[id].kind else return text.add(layout.name_of(id))
  sign = Sign.all.first_where(each => each.chosen == seam.chosen) else panic("each side has a sign")
  text.add("(")
  write_piece(edit text, layout, seam.first)
  text.add(" {sign.text} ")
  write_piece(edit text, layout, seam.second)
  text.add(")")
}

// An editor may have changed the line endings, and a note at the end needn't be UTF-8.
fn after_heading(contents: [u8]) -> Text? {
  plain = contents.replace("\r\n", "\n")
  (steps, some(rest)) = plain.cut_bytes(outline_heading) else return none
  if steps.utf8() is none { none } else { rest.utf8_lossy() }
}

pub fn is_steps(contents: [u8]) -> Bool { after_heading(contents) is not none }

// An outline that fits names each patch once, and ends with the line that names the last.
fn without_notes(text: Str, patch_count: Size) -> Str {
  var input = scan.new(text)
  for _ in 0..patch_count {
    _ = input.eat_until_one_of(name_bytes)
    input.skip_while(name_bytes)
  }

  _ = input.eat_until_one_of(line_ends)
  text[..input.offset()]
}

pub fn read(block: Frozen<Block>, contents: [u8]) -> Plan {
  text = after_heading(contents) else fail Problem.not_steps
  var patch_by_name = Map<Text, Size>()
  for index, patch in block.drawing.patches { patch_by_name[patch.name] = index }

  var input = scan.new(without_notes(text, block.drawing.patches.size)), units = List<Unit>()
  while input.skip_to_token() is not none {
    units.push(read_unit(edit input, patch_by_name, 0) else fail Problem.other_block)
  }

  outline = Outline.of(block.drawing.patches.size, units) else fail Problem.other_block
  plan = Plan.new(block, outline)
  for piece in plan.layout.pieces {
    if piece.kind is :sewn(seam) and not plan.layout.are_touching(seam.first, seam.second) {
      fail Problem.other_block
    }
  }

  plan
}

fn read_unit(edit input: scan.Scanner, patch_by_name: Map<Text, Size>, depth: Size) -> Unit? {
  if not input.eat_token("(") {
    return :patch(try patch_by_name.get(input.eat_word(name_bytes)))
  }

  // Each level takes a patch, so a damaged file can't lead any deeper than this.
  if depth >= patch_by_name.size { return none }
  first = try read_unit(edit input, patch_by_name, depth + 1)
  sign = try read_sign(edit input)
  second = try read_unit(edit input, patch_by_name, depth + 1)
  if input.eat_token(")") { :sewn(first, second, sign.chosen) } else { none }
}

fn read_sign(edit input: scan.Scanner) -> Sign? {
  for sign in Sign.all {
    if input.eat_token(sign.text) { return sign }
  }

  none
}
