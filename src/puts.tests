import ./boards { level_of }

fn puts_of(values: Str) -> List<Put> {
  values.words().map(value => Put.read(value) else panic("a test's put is well formed"))
}

test "reads two whole numbers and one character" {
  expect Put.read("3,12,R") == Put { row: 3, column: 12, letter: 'R' }
  expect Put.read("03,0,7") == Put { row: 3, column: 0, letter: '7' }
}

test "reads nothing else" {
  expect Put.read(each("", "1,2", "1,2,", ",2,R", "1,2,RG", "1,2,R,", "1,2,3,R", "R,1,2")) is none
}

test "a row or a column is digits alone" {
  number = each("-1", "+1", " 1", "1 ", "1.0", "1_0", "0x1", "99999999999999999999")
  expect Put.read(each("{number},1,R", "1,{number},R")) is none
}

test "fixes each put tile, in any order and however often it's given" {
  values = each("1,3,G 2,2,B", "2,2,B 1,3,G", "1,3,G 2,2,B 1,3,G", "1,3,G 2,1,R 2,2,B")
  expect pin(level_of("RGB", "#../R.."), puts_of(values)) == level_of("RGB", "#.G/RB.")
}

test "refuses a put that no board could have, and says which" {
  (value, problem) = each(
    ("0,2,R", Problem.outside),
    ("3,2,R", Problem.outside),
    ("1,0,R", Problem.outside),
    ("1,4,R", Problem.outside),
    ("1,2,r", Problem.unknown_color),
    ("1,2,Y", Problem.unknown_color),
    ("1,2,.", Problem.unknown_color),
    ("1,1,#", Problem.unknown_color),
    ("1,2,Œ", Problem.unknown_color),  // Its code's low byte is R's.
    ("1,1,R", Problem.hole),
    ("2,1,G", Problem.fixed_tile),
    ("1,3,B", Problem.two_colors),
  )

  level = level_of("RGB", "#../R..")
  _ = pin(level, puts_of("1,3,G 2,1,R {value} 2,2,B")) catch mistake {
    expect mistake == Mistake { put: puts_of(value)[0], problem }
    return
  }

  panic("the put was accepted")
}
