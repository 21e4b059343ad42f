test "a wire's signature is sent at one end and expected at the other" {
  plan = Plan(wiring.parse("from,to,door,name\n1,3,1,a\n2,1,1,b\n9,2,1,c"))
  expect plan.expected == [0b010, 0b100, 0b001, 0, 0, 0, 0, 0]
  expect plan.patterns() == ["8000", "4000", "0080"]
}

test "a splice has one signature, so its legs don't change the patterns" {
  plan = Plan(wiring.parse("from,to,door,name,splice\n2,4,2,b,S\n1,3,1,a,T\n2,1,1,b,S\n9,2,1,c,"))
  expect plan.expected == [0b010, 0b100, 0b001, 0b010, 0, 0, 0, 0]
  expect plan.patterns() == ["8000", "4000", "0080"]

  // No other row has T, so that's an ordinary wire.
  expect plan.splices == [Splice { signature: 0b010, legs: [4, 1] }]
}
