import ./adjustment { Adjustment }
import ./fixtures { rgb, row_of, stretch }

test "pixels are kept row by row" {
  picture = Picture.painted(3, 2, (x, y) => rgb(u8(x), u8(y), 9))
  expect (picture.pixel_count(), picture.height) == (6, 2)
  expect picture.pixel(5) == rgb(2, 1, 9)
}

test "each plane goes through its own table" {
  tables = Adjustment { green: stretch(10, 95) }.tables()
  expect row_of([rgb(5, 5, 5), rgb(30, 30, 30)]).adjusted(tables)
    == row_of([rgb(5, 0, 5), rgb(30, 60, 30)])
}

test "a place on or past the edge gets the edge's pixel" {
  expect Place { across: 0.5, down: 0.49 }.pixel_in(3, 2) == (1, 0)
  expect Place { across: 1.0, down: -3.0 }.pixel_in(3, 2) == (2, 0)
}
