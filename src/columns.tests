test "cells that fit are lined up by their width in a terminal" {
  name = each("é", "踊".repeat(widest_column / 2), "n".repeat(widest_column))
  rows: List<List<Text>> = [["Move", "Points"], [name, "1"], ["Tap", "1,000,000"]]
  expect lined_up(rows, [:left, :right]) == unicode.format_table(rows, [:left, :right])
}
