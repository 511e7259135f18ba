import ./bookmark { Bookmark }
import ./codes { Kind }

test "a draw passes over stars and kept tries, and goes round from the last number to the first" {
  var games = Games {}, record = Record {}
  games.kept["M4T-999999"] = Bookmark { is_set_aside: true }
  for key in ["M4T-999998", "M4T-1", "M4G-2"] { record.add(key, 1) }
  serials = [999_997, 999_998, 999_999, 1, 2].map(serial => {
    first_unlisted(Code { kind: Kind {}, serial }, games, record)?.serial else 0
  })

  expect serials == [999_997, 2, 2, 2, 2]
}
