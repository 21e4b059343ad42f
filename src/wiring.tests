import random { Rng }

fn refusal(text: Str) -> Text {
  _ = parse(text) catch e { return "{e}" }
  "accepted"
}

test "wires come out in the order of their controller pins" {
  expect parse("from,to,door,name\n7,1,12,lock\n2,5,,ground\n") == [
    Wire { from: 2, to: 5, door: none, name: "ground" },
    Wire { from: 7, to: 1, door: 12, name: "lock" },
  ]
}

test "a spreadsheet's export is accepted" {
  expect parse("\u{feff}Door; Name;Colour;From;To\r\n3; lock ;red;1;2\r\n")
    == [Wire { from: 1, to: 2, door: 3, name: "lock" }]
}

test "commas in the cells of a list with tabs aren't taken for its separator" {
  colors = `"red, blue, green, white, black"`
  expect parse("from\tname\t{colors}\tdoor\tto\r\n1\t\"lock, left; upper\"\t{colors}\t77\t19\r\n")
    == [Wire { from: 1, to: 19, door: 77, name: "lock, left; upper" }]
}

test "a mistake is refused with its line" {
  start = "from,to,door,name\n1,2,1,lock\n"
  expect refusal(start + "1,3,1,lamp") == "from: pin 1 already has a wire, on line 3"
  expect refusal(start + "3,2,1,lamp") == "to: pin 2 already has a wire, on line 3"
  expect refusal(start + "0,3,1,lamp") == "from: must be from 1 to 12870, on line 3"
  expect refusal(start + "2,12871,1,lamp") == "to: must be from 1 to 12870, on line 3"
  expect refusal(start + "2,3,-1,lamp") == "door: can't be negative, on line 3"
  expect refusal(start + "2,3,x,lamp") == "door: must be a whole number, on line 3"
  expect refusal(start + "\n2,3,1")
    == "a row has a different number of cells than the header, on line 4"
  expect refusal(start + "\n2,3,1,\"\n3,4,1,lamp") == "a quote isn't closed, on line 4"
  expect refusal("from,to,door,name,\"\n1,2,1,lock,\"\n2,3,1,lamp,\n")
    == "a quoted cell takes in the next row, on line 1"
  expect refusal("from,to,dor,name\n1,2,1,lock\n")
    == "door: there's no column with this name (no field matches 'dor'), on line 2"
}

test "a stray quote in the headings can't hide a row, whichever column it ends in" {
  text = """
    name,from,to,door,"left
    ",1,19,61,b
    ",2,18,16,a
    6",3,17,18,"
    6",4,16,36,a
    """
  expect refusal(text) == "a quoted cell takes in the next row, on line 1"
}

test "the legs of a splice share a controller pin, and their labels are trimmed" {
  expect parse("from,to,door,name,Splice\n2,1,1,a,S2\n1,2,1,b, \n2,3,2,a,\" S2\t\"\n3,4,2,b,\n")
    == [
      Wire { from: 1, to: 2, door: 1, name: "b" },
      Wire { from: 2, to: 1, door: 1, name: "a", splice: "S2" },
      Wire { from: 2, to: 3, door: 2, name: "a", splice: "S2" },
      Wire { from: 3, to: 4, door: 2, name: "b" },
    ]
}

test "rows that disagree about a splice are refused with the later line" {
  start = "from,to,door,name,splice\n1,1,1,ground,S2\n1,2,2,ground,S2\n2,3,1,lock,\n"
  expect refusal(start + "3,4,3,ground,S2") == "splice: S2 already comes from pin 1, on line 5"
  expect refusal(start + "2,4,3,ground,S2") == "splice: S2 already comes from pin 1, on line 5"
  expect refusal(start + "1,4,3,ground,{each("", "s2", "S3")}")
    == "from: pin 1 already has a wire, on line 5"
  expect refusal(start + "2,4,3,lock,{each("", " ", "S3")}")
    == "from: pin 2 already has a wire, on line 5"
  expect refusal(start + "1,2,3,ground,S2") == "to: pin 2 already has a wire, on line 5"
}

test "a label can't forge a line of its message" {
  expect refusal("from,to,door,name,splice\n1,1,1,a,S\u{1b}2\n2,2,1,a,S\u{1b}2")
    == "splice: S\u{fffd}2 already comes from pin 1, on line 3"
}

expect refusal("from,to,door,name\n") == "the wiring list has no wires"
expect refusal("") == "the wiring list has no wires"

data Sheet { text: Text, wires: List<Wire> }

// Writes a wire on each row, with the columns in any order. Each name and comment is one of
// `cells`, which have the cell as it's typed and then what it means.
fn any_sheet(edit rng: Rng, cells: [(Str, Str)]) -> Sheet {
  separator = [",", ";", "\t"][rng.below(3)]
  ending = ["\n", "\r\n"][rng.below(2)]
  var columns: List<Int> = [0, 1, 2, 3, 4]
  columns.truncate(4 + rng.below(2))
  rng.shuffle(edit columns)

  var rows: List<List<Text>> = [["from", "to", "door", "name", cells[rng.below(cells.size)].0]]
  var wires = List<Wire>()
  for pin in 1..=1 + rng.below(6) {
    (typed, name) = cells[rng.below(cells.size)]
    door = rng.below(100)
    rows.push(["{pin}", "{20 - pin}", "{door}", typed, cells[rng.below(cells.size)].0])
    wires.push(Wire { from: pin, to: 20 - pin, door, name })
  }

  text = rows.map(row => columns.map(at => row[at][..]).join(separator) + ending).join("")
  Sheet { text, wires }
}

test "every row is read as its wire, however its cells are quoted" (seed: u32) {
  var rng = random.new(seed)
  sheet = any_sheet(edit rng, [
    ("lock", "lock"),
    ("", ""),
    (`""""`, `"`),
    (`"red, blue, green, white, black"`, "red, blue, green, white, black"),
    (`"lock, left; upper"`, "lock, left; upper"),
  ])
  expect parse(sheet.text) == sheet.wires

  // A heading may be wrapped too.
  end = sheet.text.find_or_end('\n')
  expect parse(sheet.text[..end].replace("; ", ";\n") + sheet.text[end..]) == sheet.wires
}

test "a list with stray quotes is refused, or else has every wire" (seed: u32) {
  var rng = random.new(seed)
  for _ in 0..50 {
    sheet = any_sheet(edit rng, [("a", ""), ("b", ""), (`"`, ""), (`"left`, ""), (`6"`, "")])
    wires = parse(sheet.text) catch _ { continue }
    expect wires.map(wire => (wire.from, wire.to, wire.door))
      == sheet.wires.map(wire => (wire.from, wire.to, wire.door))
  }
}

test "every nonblank line of a list that's accepted is a wire that's tested" (seed: u32) {
  var rng = random.new(seed)
  cells = ["a", "", `"`, `"`, `"`, `"left`, `6"`, `"a,b"`]
  for _ in 0..200 {
    column_count = 4 + rng.below(4)
    var lines: List<Text> = [
      ["from", "to", "door", "name", "a", "b", "c"][..column_count].join(","),
    ]
    pins = List<ListedPin>.filled_by(2 + rng.below(2), at => at + 1)
    for pin in pins {
      var row = List.filled(2 + rng.below(2), "{pin}")
      cell_count = column_count + [-1, 0, 0, 0, 0, 1][rng.below(6)]
      while row.size < cell_count { row.push(cells[rng.below(cells.size)]) }
      lines.push(row.join(","))
      if rng.below(8) == 0 { lines.push("") }
    }

    wires = parse(lines.join(["\n", "\r\n"][rng.below(2)])) catch _ { continue }
    expect wires.map(wire => (wire.from, wire.to)) == pins.map(pin => (pin, pin))
  }
}

test "a row with a line break is refused where it starts, whatever else is wrong with it" {
  start = "note,from,to,door,name,splice,\"wire\ncolour\"\n,1,1,1,lock,,red\n\n"
  var row: List<Text> = ["new", "2", "2", "1", "lamp", "S1", "blue"]
  column = each(0..row.size)
  row[column] = "\"{row[column]}{each("\n", "\r\n", "\r", "\n\nmore")}\""
  mistake = each("", ",extra", "x", `"`, `,"`, "\rx")
  expect refusal("{start}{row.join(",")}{mistake}\n,3,3,2,lock,,red\n").contains(", on line 5")
}
