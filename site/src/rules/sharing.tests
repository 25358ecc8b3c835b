expect divide(100, [10, 0, 30]) == [10, 0, 30]
expect divide(20, [10, 0, 30]) == [5, 0, 15]
expect divide(2, [1, 1, 1]) == [0, 1, 1]
expect divide(0, [0, 0]) == [0, 0]

const needs = Portions { homes: [0, 600, 200, 0, 0], fields: [900, 100, 0, 0, 1000] }

test "the fields share what the homes leave" {
  expect Plan(1000, needs).shares == Portions { homes: needs.homes, fields: [90, 10, 0, 0, 100] }
}

test "when even the homes can't all be served, the fields get nothing" {
  expect Plan(400, needs).shares == Portions { homes: [0, 300, 100, 0, 0] }
}

test "with room to spare, everyone has what they need" { expect Plan(5000, needs).shares == needs }

test "a favored district's fields are served first, and the other fields share what's left" {
  expect Plan(1900, needs, favored: 0).shares.fields == [900, 18, 0, 0, 182]
  expect Plan(1000, needs, favored: 4).shares.fields == [0, 0, 0, 0, 200]
}

test "a favored district's fields still wait for every district's homes" {
  expect Plan(400, needs, favored: 0).shares == Portions { homes: [0, 300, 100, 0, 0] }
  expect Plan(700, needs, favored: 1).shares == Portions { homes: [0, 600, 100, 0, 0] }
}

test "a favored district's homes are served before the other homes" {
  expect Plan(400, needs, favored: 2).shares == Portions { homes: [0, 200, 200, 0, 0] }
  expect Plan(400, needs, favored: 1).shares == Portions { homes: [0, 400, 0, 0, 0] }
}

test "a favor changes nothing if there's room for all, or if its district needs none" {
  expect Plan(5000, needs, favored: 0).shares == needs
  expect Plan(1000, needs, favored: 3).shares == Plan(1000, needs).shares
}
