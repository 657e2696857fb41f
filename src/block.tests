test "comments, blank lines and Windows line endings are skipped" {
  expect read("\u{feff}# Four patch\r\n\r\n  AB\r\n  BA\r\n").drawing.patches.size == 4
}

test "a mistake gives its line in the file" {
  expect read("# Ragged\n\nAB\nC") fails Mistake { line: 4, .. }
  expect read("# Empty") fails Mistake { line: 1, message: "there's no grid of letters" }
}

test "a bare grid is one block of 2 inch squares with a quarter inch allowance" {
  block = read("BA")
  expect block.ruler == Ruler { units: :inches, square: 2, allowance: 0.25 } and block.copies == 1
  expect block.fabrics.map(fabric => fabric.name) == ["fabric A", "fabric B"]
  expect read("units: cm\nA").ruler == Ruler { units: :centimeters, square: 5, allowance: 0.75 }
}

test "settings can come in any order" {
  block = read("square: 7.5 cm\nAB\nunits: cm\nallowance: 1\nblocks: 12\nname: Two: a pair")
  expect block.ruler == Ruler { units: :centimeters, square: 7.5, allowance: 1 }
  expect block.copies == 12 and block.name == "Two: a pair"
}

test "letters can share a fabric, and listed fabrics are the darkest" {
  block = read("fabric: B D = navy dot #1f3a5f\nfabric: C = print #2\nABCD")
  expect block.fabrics.map(fabric => fabric.name) == ["navy dot", "print #2", "fabric A"]
  expect block.fabrics[0].color == (0x1f, 0x3a, 0x5f)
  expect [0, 1, 2, 3].map(patch => block.fabric_of(patch)) == [2, 0, 1, 0]
}

test "a wrong setting is refused" {
  setting = each(
    "size: 2",
    "name: twice",
    "units: feet",
    "square: 5 cm",
    "allowance: 0",
    "blocks: 0",
    "blocks: 1.5",
    "blocks: 9223372036854775807",
    "fabric: A",
    "fabric: = red",
    "fabric: Z = red",
    "fabric: B = red",
    "fabric: A = blue",
  )
  expect read("name: Pair\nfabric: B = blue\n{setting}\nAB") fails Mistake { line: 3, .. }
}

test "press is darker unless it's set to outward" {
  expect read("AB").press is :darker and read("press: darker\nAB") == read("AB")
  expect read("AB\npress: outward").press is :outward
}

test "any other way to press is refused, and so is a second one" {
  setting = each("press: open", "press:", "press: Outward", "press: outward darker")
  expect read("AB\n{setting}") fails Mistake { line: 2, message: "press is darker or outward" }
  expect read("press: outward\nAB\npress: {each("outward", "darker")}") fails Mistake {
    line: 3,
    message: "press is set twice",
  }
}

test "two fabrics can't have one name in the steps, even if one of them isn't listed" {
  expect read("AB\nfabric: A = fabric B") fails Mistake {
    line: 2,
    message: "fabric B is already the name for the letter B",
  }

  expect read("AB\nfabric: A B = fabric B").fabrics.size == 1
}

test "a block whose size can't be worked out is refused" {
  expect read("square: 900000000000000\nAB") fails Mistake { line: 2, .. }
}

test "a line of unusual spaces is blank, and not a row with no squares" {
  space = each("\x0b", "\u{a0}", "\u{3000}")
  expect read(space) fails Mistake { line: 1, message: "there's no grid of letters" }
  expect read("{space}\nAB\n{space}").drawing.rows == 1
}

test "rows that end in a lone CR, or in a word processor's line break, aren't run together" {
  end = each("\r", "\u{2028}")
  expect read("AB{end}BA{end}").drawing.rows == 2
  expect read("# Four patch{end}AB\nBA\n").drawing.rows == 2
}

// Each character that a grid may skip, by whether Unicode's rules (UAX 14) end a line at it.
fn spaces(ends_line: Bool) -> List<Text> {
  var found = List<Text>()
  for code in 0..0x10000 {
    char = Char.of(u32(code)) else continue
    is_break = code is 0x0a..=0x0d | 0x85 | 0x2028 | 0x2029
    if char.is_space() and is_break == ends_line { found.push("{char}") }
  }

  found
}

test "a file is read the same with any line break, and with any other space in its rows" {
  (ends, gaps) = (spaces(true) + ["\r\n"], spaces(false))
  expect ends.size == 8 and gaps.size == 18

  lines = "# Rails\nname: Rails\nblocks: 3\n\nfabric: A = navy\nAB\nCC\nBA\n"
  for end in ends {
    for gap in gaps {
      text = lines.replace("AB", "A{gap}B").replace("\n", end)
      expect read(text) == read(lines)
      expect read("{text}ABC") fails Mistake { line: 9, .. }
    }
  }
}

fn quilt_of(text: Str) -> Quilt { read(text).quilt else panic("there's no quilt") }

test "a quilt gives the number of blocks, and a blocks line may agree with it" {
  size = each("3 x 4", "3x4", "3 X 4", "3 × 4")
  block = read("quilt: {size}\n{each("", "blocks: 12")}\nAB")
  expect block.copies == 12 and block.quilt == Quilt { across: 3, down: 4 }
  expect read("blocks: 12\nAB").quilt is none
}

test "the pattern of turns repeats from the top left, and is cut off at the edges" {
  repeated = quilt_of("quilt: 3 x 3\nturn: 0 1 / 3 2\nA")
  expect List.filled_by(9, block => repeated.turns_of(block)) == [0, 1, 0, 3, 2, 3, 0, 1, 0]
  cut_off = quilt_of("quilt: 2 x 1\nturn: 1 2 3/0 0 0\nA")
  expect [cut_off.turns_of(0), cut_off.turns_of(1)] == [1, 2]
  expect quilt_of("quilt: 2 x 1\nturn: 0 2\nAB").turns_of(1) == 2
}

test "a strip's fabric is the block's if it has that name, and is otherwise new" {
  block = read("""
    border: 4 in = navy #000000
    border: 1/2 = fabric B #ffffff
    border: 1 = red
    cornerstones: red #ff0000
    sashing: 1 1/2 = white
    quilt: 2 x 2
    fabric: A = navy #27406b
    AB
    """)

  expect block.fabrics.map(fabric => (fabric.name, fabric.color)) == [
    ("navy", (0x27, 0x40, 0x6b)),
    ("fabric B", (255, 255, 255)),
    ("white", none),
    ("red", (255, 0, 0)),
  ]

  expect block.quilt == Quilt {
    across: 2,
    down: 2,
    sashing: Band { width: 1.5, fabric: 2 },
    cornerstones: 3,
    borders: [
      Band { width: 4, fabric: 0 },
      Band { width: 0.5, fabric: 1 },
      Band { width: 1, fabric: 3 },
    ],
  }
}

test "a wrong setting for a quilt is refused" {
  setting = each(
    "blocks: 10",
    "quilt: 3 x 4",
    "turn: 0 1 / 2",
    "turn: 4",
    "turn: -1",
    "turn: 0 x",
    "turn: 0 /",
    "turn:",
    "cornerstones: navy",
    "sashing: 2",
    "sashing: 0 = navy",
    "sashing: 2 cm = navy",
    "sashing: 400000000000000 = navy",
    "border: = navy",
    "border: 2 =",
    "border: 2 = #ffffff",
    "border: 500000000000000 = navy",
  )
  expect read("quilt: 3 x 4\n{setting}\nborder: 1 = red\nAB\nBA") fails Mistake { line: 2, .. }
}

test "a quilt has from 1 to 30 blocks each way" {
  size = each("0 x 4", "31 x 1", "1 x 31", "3", "3 x", "3 x 4 x 5", "1.5 x 2", "")
  expect read("AB\nquilt: {size}") fails Mistake { line: 2, .. }
  expect read("AB\nquilt: 30 x 30").copies == 900
}

test "the other settings for a quilt need one" {
  setting = each("turn: 0", "sashing: 1 = navy", "cornerstones: navy", "border: 4 = navy")
  expect read("AB\n{setting}\nborder: 1 = red") fails Mistake { line: 2, .. }
}

test "only a square block can have a quarter turn" {
  expect read("quilt: 2 x 1\nturn: 0 {each(1, 3)}\nAB") fails Mistake { line: 2, .. }
}

test "a quilt's blocks have 65,536 patches at most, and its size can be worked out" {
  expect read("quilt: 16 x 16\n{"AB".repeat(128)}").copies == 256
  expect read("quilt: 16 x 16\n{"AB".repeat(128)}A") fails Mistake { line: 1, .. }
  expect read("square: 90000000000000\nquilt: 30 x 1\nA") fails Mistake { line: 2, .. }
}

const sashed = "quilt: 2 x 2\nsashing: 1 = cream\nAB"

test "a fabric's name can't have = in it" {
  setting = each("cornerstones: 2 = navy", "border: 2 = 3 = red", "fabric: A = B = navy")
  expect read("{sashed}\n{setting}") fails Mistake { line: 4, .. }
}

test "cornerstones take only a fabric" {
  expect read("{sashed}\ncornerstones: 2 = navy") fails Mistake {
    line: 4,
    message: "cornerstones takes only a fabric, as in cornerstones: navy",
  }
}

test "on any line, a fabric's name is refused just when it has = in it" (parts: List<u8>) {
  setting = each("fabric: A =", "sashing: 1 =", "cornerstones:", "border: 2 =")
  words = ["=", " ", "2", "B", "navy", " #", "27406b"]
  name = parts.map(part => words[part % words.size]).join("").trim()
  others = if setting.starts_with("sashing") { "" } else { "sashing: 1 = cream" }
  text = "quilt: 2 x 2\n{setting} {name} dot {each("", "#27406b")}\n{others}\nAB"
  if name.contains("=") {
    expect read(text) fails Mistake { line: 2, .. }
  } else {
    expect read(text).fabrics.any(fabric => fabric.name == "{name} dot".trim())
  }
}
