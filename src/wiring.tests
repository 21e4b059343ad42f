fn refusal(text: Str) -> Text {
  _ = parse(text) catch e { return "{e}" }
  "accepted"
}

test "wires come out in the order of their controller pins" {
  expect parse("from,to,door,name\n7,1,12,lock\n2,5,,ground\n") == [
    Wire { from: 2, to: 5, door: none, name: "ground" },
    Wire { from: 7, to: 1, door: 12, name: "lock" },
  ]
}

test "a spreadsheet's export is accepted" {
  expect parse("\u{feff}Door; Name;Colour;From;To\r\n3; lock ;red;1;2\r\n")
    == [Wire { from: 1, to: 2, door: 3, name: "lock" }]
}

test "a mistake is refused with its line" {
  start = "from,to,door,name\n1,2,1,lock\n"
  expect refusal(start + "1,3,1,lamp") == "from: pin 1 already has a wire, on line 3"
  expect refusal(start + "3,2,1,lamp") == "to: pin 2 already has a wire, on line 3"
  expect refusal(start + "0,3,1,lamp") == "from: must be from 1 to 12870, on line 3"
  expect refusal(start + "2,12871,1,lamp") == "to: must be from 1 to 12870, on line 3"
  expect refusal(start + "2,3,-1,lamp") == "door: can't be negative, on line 3"
  expect refusal(start + "2,3,x,lamp") == "door: must be a whole number, on line 3"
  expect refusal("from,to,dor,name\n1,2,1,lock\n")
    == "door: there's no column with this name (no field matches 'dor'), on line 2"
}

expect refusal("from,to,door,name\n") == "the wiring list has no wires"
expect refusal("") == "the wiring list has no wires"
