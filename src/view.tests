import ./samples { left_picture, read_maze, right_picture, sample_pair, standing }

test "each player sees their own maze" {
  pair = sample_pair()
  expect View(pair, pair.start(), :left).picture() == left_picture
  expect View(pair, pair.start(), :right).picture() == right_picture
}

test "a player on a plate shows beside it, and their friend's door shows as open" {
  position = standing((0, 2), (0, 4))
  expect View(sample_pair(), position, :left).picture().lines()[1] == "|        @c |   |   |"
  expect View(sample_pair(), position, :right).picture() == right_picture.replace("-C-", "...")
}

test "a plate opens only its own door" {
  picture = left_picture.replace("| @       c |", "| @ A   B c |")
  view = View { maze: read_maze(picture), cell: Cell.at(0), open_door: :b }
  expect view.picture() == picture.replace("B", ":")
}
