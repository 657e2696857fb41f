// Writes the map of which batch of block goes in each place of the top, and how it's turned.
import ./batches { Batches, PlacedBlock }
import ./quilt { Quilt }

// A wider quilt's map is split, so that it fits on the page.
const columns_at_once = 12

// A block's batch, and an arrow to where its top goes.
pub fn label(block: PlacedBlock) -> Text {
  "{block.block_batch + 1}{["↑", "→", "↓", "←"][block.turns]}"
}

pub fn lines(quilt: Quilt, batches: Batches) -> List<Text> {
  var found: List<Text> = [
    "  A number is a batch of blocks. An arrow points to where the block's top goes:",
    "  ↑ not turned, → a quarter clockwise, ↓ half around, ← a quarter counterclockwise.",
  ]

  for columns in List.filled_by(quilt.across, column => column).chunks(columns_at_once) {
    found.extend(["", map_line("Column", columns.map(column => "{column + 1}"))])
    for row in 0..quilt.down {
      labels = columns.map(column => label(batches.placed[row * quilt.across + column]))
      found.push(map_line("Row {row + 1}", labels))
    }
  }

  found
}

fn map_line(title: Str, cells: [Text]) -> Text {
  "  {title.pad_end(6)}{cells.map(cell => cell.pad_start(5)).join("")}"
}
