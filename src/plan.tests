import ./samples
import ./tree { top }

test "a hashed alias is lost, and its folder's other aliases are given back" {
  tree = samples.tree_of(
    ["Coffee A.txt", "Coffee B.txt", "Coffee C.txt"],
    "Coffee A.txt,CO3F2A~1.TXT\nCoffee B.txt,COFFEE~3.TXT\nCoffee C.txt,COFFEE~1.TXT",
  )

  plan = Plan.new(Rule { last_number: 4 }, tree)
  expect plan.orders[top] == [Step.create(3), :placeholder("COFFEE~2.TXT"), :create(2), :create(1)]
  expect plan.given_back == [3, 2] and plan.lost == [1] and plan.entry_count() == 3
  expect plan.holder(top, "COFFEE~4.TXT") == 1 and plan.holder(top, "COFFEE A.TXT") == 1
  expect plan.holder(top, each("COFFEE~2.TXT", "CO3F2A~1.TXT")) is none
}

test "a link is left out, and nothing else gets its alias or its numbered name" {
  tree =
    samples.tree_of(["Report A.txt@", "report~2.txt@", "Report B.txt"], "Report A.txt,REPORT~1.TXT")

  plan = Plan.new(Rule {}, tree)
  expect plan.left_out == [1, 2] and plan.lost == [] and plan.entry_count() == 1
  expect plan.holder(top, each("REPORT A.TXT", "REPORT~1.TXT", "REPORT~2.TXT")) is none
  expect plan.holder(top, "REPORT~3.TXT") == 3
}

test "a link's name doesn't make an alias lost" {
  tree = samples.tree_of(["REPORT~1.TXT@", "Report A.txt"], "Report A.txt,REPORT~1.TXT")
  expect Plan.new(Rule {}, tree).given_back == [2]
}

test "names that differ only in case leave no plan" {
  tree = samples.tree_of(["old/Notes.txt", each("old/NOTES.TXT", "old/NOTES.TXT@")], "")
  expect Plan.new(Rule {}, tree) fails Twins { first: "old/Notes.txt", second: "old/NOTES.TXT" }
}
