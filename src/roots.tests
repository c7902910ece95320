expect ["/", "/a", "/a//deleted", "///deleted", "/deleted", "net:[1]"].all(root => is_root(root))

expect not ["", "a", "/a//b", "//deleted", "a//deleted", "/a///deleted", "/a//deleted/b"].any(
  root => is_root(root)
)

expect not ["net:[]", ":[1]", "net:[-1]", "a/b:[1]", "net:[1]/a", "net:[1]//deleted", "net:1"].any(
  root => is_root(root)
)

expect ["/..", "/../..", "/../a", "/../../a/b", "/../...", "/../..a"].all(root => is_root(root))

expect not [
  "..", "/../", "//..", "/../.", "/..//a", "/a/..", "/../a/..", "/../a/", "/../a//deleted",
].any(root => is_root(root))

test "a root only holds folders that begin with just as many /.. as it does" {
  (outer, inner) = (each(0..13), each(0..13))
  folder = folder_of("/..".repeat(inner) + each("/a", "/a/b", "/a/..b"))
  expect folder_of("/..".repeat(outer) + "/a").holds(folder) == (inner == outer)
  if outer > 0 {
    top = folder_of("/..".repeat(outer))
    expect top.holds(folder) == (inner == outer) and not folder_of("/").holds(top)
    expect top.holds(folder_of("/..".repeat(inner + 1))) == (inner + 1 == outer)
  }
}

test "no other root shows a deleted folder or a namespace, and neither holds another's" {
  cut = folder_of(each("/a//deleted", "///deleted", "net:[1]"))
  other = folder_of(each("/", "/a", "/a/deleted", "/a/b", "/net:[1]", "/..", "/../a"))
  expect not other.holds(cut) and not cut.holds(other)
}

test "a folder inside a root is listed in a form that can be posted" {
  (posted, listed) = each(
    ("/a//deleted", "/a/b//deleted"),
    ("net:[1]", "/net:[1]/b//deleted"),
    ("/../../a", "/../../a/b"),
  )

  var folder = folder_of(posted)
  expect root_of(folder, posted) == posted
  folder.enter("b")
  expect root_of(folder, posted) == listed
}

test "the budget charges for a folder what earlier releases did" {
  roots: List<Text> = [
    "/",
    "/a",
    "///deleted",
    "/a//deleted",
    "net:[1]",
    "/..",
    "/../a",
    "/..".repeat(10),
  ]
  expect roots.map(root => folder_of(root).bytes()) == [1, 2, 7, 9, 15, 4, 6, 5]
}
