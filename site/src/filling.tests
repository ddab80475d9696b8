expect rows_of("g-vx-fos") == [[:gap], [:very_soft, :bruised], [:firm, :ordinary, :soft]]
expect write_rows(rows_of("x-sx-ooo-osgx-oovoo-fooofo")) == "x-sx-ooo-osgx-oovoo-fooofo"

test "only three to six full rows of known letters are read" {
  text = each(
    "",
    "x-oo",
    "x-oo-oo",
    "x-oo-oooo",
    "ooo-oo-x",
    "x-oq-ooo",
    "X-OO-OOO",
    "x-oo-ooo-",
    "x-oé-ooo",
    "x-oo-ooo-oooo-ooooo-oooooo-ooooooo",
  )
  expect read_rows(text) is none
}
