import csv
import pacing { Auction }

test "a log can be read from CSV" {
  expect csv.decode<Auction>("second,price,sale_chance\n72000,450,0.025\n0,0,1\n", ',') == [
    Auction { second: 72_000, price: 450, sale_chance: 0.025 },
    Auction { second: 0, price: 0, sale_chance: 1 },
  ]
}

test "a number that's out of range, or would have to be rounded, is refused" {
  row = each(
    "86400,450,0.025",
    "-1,450,0.025",
    "0,-1,0.025",
    "0,1000000000001,0.025",
    "0,450.5,0.025",
    "0,450,1.000001",
    "0,450,-0.1",
    "0,450,0.0000001",
  )

  expect csv.decode<Auction>("second,price,sale_chance\n{row}\n", ',') fails csv.RecordError {
    line: 2,
    ..,
  }
}
