import ./fixtures { game_at }

fn drawn(game: Game, beats: Size, rows: Int = 22) -> Text {
  var weather = Weather {}, frame = Frame.new((width, rows))
  for _ in 0..beats { weather.tick(game.depth + 1) }
  draw(edit frame, game, weather, game.house)
  frame.text()
}

test "the water falls a row at a time, and stops below the player's street" {
  game = game_at("maki")
  expect drawn(game, 0).count("▄█▄▖") == 0
  expect drawn(game, 1).count("▄█▄▖") == 3 and drawn(game, 1).count("□□") == 0
  expect drawn(game, 300).count("□□") == 3 and drawn(game, 300).count("░░░░") == 2
}

test "claimed houses are lit, and the pointer is under the player's" {
  picture = drawn(game_at("kema"), 10)
  expect picture.count("■■") == 4 and picture.count("□□") == 1

  lines = picture.lines()
  walls = lines.find_where(line => line.contains("□□")) else panic("there's an empty house")
  expect lines[walls].char_list().find('□') == lines[walls + 1].char_list().find('▲')
}

test "a short picture keeps the player's street in view" {
  expect drawn(game_at("kema"), 10, each(6..30)).contains("▲▲")
}
