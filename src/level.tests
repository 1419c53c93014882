test "a map gives its size, start, checkpoints and finish" {
  level = Level.read("      C F\r\n.S.C..C.F\r\n####^=é###\r\n\r\n")
  expect level.columns == 10 and level.row_count() == 3
  expect level.start == Point { x: 1500, y: 1500 }
  expect level.checkpoints == [3000, 6000] and level.finish == 8000
  expect level.tile_at(4, 2) == :hazard and level.tile_at(5, 2) == :platform
  expect level.tile_at(6, 2) == :scenery and level.tile_at(7, 2) == :solid
}

test "there's air outside the map and after a short row" {
  level = Level.read("S F\n#####")
  expect [(-1, 1), (5, 1), (4, 0), (0, -1), (0, 2)].all(((x, y)) => level.tile_at(x, y) == :air)
}

test "a map that doesn't run from one start to one finish is refused" {
  expect Level.read(each("", "..F", "S.S.F")) fails :not_one_start
  expect Level.read(each("S..", "S.FF")) fails :not_one_finish
  expect Level.read(each("F.S", "C.S.F", "S.F.C", "S\nF", "S.F\nC")) fails :out_of_order
}

test "rows of spaces at the bottom of a map are air" {
  expect Level.read("S F\n# #\n   \n   \n").row_count() == 4
}

type Filler = Int where 0 <= it <= 3

test "each character is one tile, whatever the file's line breaks" (rows: List<List<Filler>>) {
  tiles: List<(Text, Tile)> = [(" ", :air), (".", :air), ("#", :solid), ("é", :scenery)]
  filled = rows.map(row => [0] + row)
  lines: List<Text> = ["SF"] + filled.map(row => row.map(i => tiles[i].0).join(""))
  line_break = each("\n", "\r\n")
  text = "{each("", "\u{feff}")}{lines.join(line_break)}{line_break.repeat(each(0..3))}"

  expected: List<List<Tile>> = [[:start, :finish]] + filled.map(row => row.map(i => tiles[i].1))
  expect Level.read(text).rows == expected
}
