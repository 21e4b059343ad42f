test "a wire's signature is sent at one end and expected at the other" {
  plan = Plan(wiring.parse("from,to,door,name\n1,3,1,a\n2,1,1,b\n9,2,1,c"))
  expect plan.expected == [0b010, 0b100, 0b001, 0, 0, 0, 0, 0]
  expect plan.patterns() == ["8000", "4000", "0080"]
}
