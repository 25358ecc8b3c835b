expect divide(100, [10, 0, 30]) == [10, 0, 30]
expect divide(20, [10, 0, 30]) == [5, 0, 15]
expect divide(2, [1, 1, 1]) == [0, 1, 1]
expect divide(0, [0, 0]) == [0, 0]

const needs = Portions { homes: [0, 600, 200, 0, 0], fields: [900, 100, 0, 0, 1000] }

test "the fields share what the homes leave" {
  expect Plan(1000, needs).shares == Portions { homes: needs.homes, fields: [90, 10, 0, 0, 100] }
}

test "when even the homes can't all be served, the fields get nothing" {
  expect Plan(400, needs).shares == Portions { homes: [0, 300, 100, 0, 0] }
}

test "with room to spare, everyone has what they need" { expect Plan(5000, needs).shares == needs }
