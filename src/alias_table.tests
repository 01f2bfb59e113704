import ./tree { top }

fn sample() -> Tree {
  var tree = Tree.new()
  folder = tree.add(top, "Price Lists", :folder)
  _ = tree.add(folder, "Coffee, green.xls", :file)
  _ = tree.add(top, "Old Server", :link)
  tree
}

fn recorded(rows: Str) -> Tree {
  var tree = sample()
  record_all("path,alias\n{rows}", edit tree)
  tree
}

test "rows find their files in any case, with either separator" {
  tree = recorded("./price lists/,pricel~1\r\n\"Price Lists\\COFFEE, green.xls\", COFFEE~1.XLS\r\n")
  expect tree.nodes.size == sample().nodes.size
  expect tree.meant_by(top, "PriceL~1") == 1
  expect tree.meant_by(1, "COFFEE~1.XLS") == 2
  expect tree.path(2) == "Price Lists/Coffee, green.xls"
}

test "columns are found by name" {
  var tree = sample()
  record_all("Alias,Size,Path\nPRICEL~1,0,Price Lists\n", edit tree)
  expect tree.nodes[1].alias == "PRICEL~1"
}

test "a file that isn't in the tree is gone, unless it's out of sight" {
  tree = recorded("Lost folder/Lost file,LOSTFI~1\nOld Server/Some file,SOMEFI~1\n")
  expect tree.nodes[4..].map(node => node.kind.name) == ["gone", "gone", "unseen"]
  expect tree.present_children(top) == [1, 3]
}

test "a row may be repeated, or say that there's no alias" {
  tree = recorded("Price Lists,PRICEL~1\nPrice Lists,PRICEL~1\nOld Server,\na.txt,A.TXT\n")
  expect tree.nodes.filter_map(node => node.alias) == ["PRICEL~1"]
}

test "a table that contradicts itself is refused" {
  expect recorded("Price Lists,PRICEL~1\nPrice Lists,PRICEL~2\n") fails TableError {
    line: 3,
    message: "Price Lists already has the alias PRICEL~1",
  }

  expect recorded("Price Lists,PRICEL~1\nPrice Levels,PRICEL~1\n") fails TableError {
    line: 3,
    message: "PRICEL~1 already belongs to Price Lists",
  }
}

test "a malformed table is refused" {
  row = each("C:\\a,A~1", "\\a,A~1", "/a,A~1", "a/../b,A~1", ",A~1", "a,B/A~1", "a", "\"a,A~1")
  expect recorded(row) fails TableError { line: 2, .. }

  var tree = sample()
  expect record_all(each("", "a,A~1"), edit tree) fails TableError { line: 1, .. }
}
