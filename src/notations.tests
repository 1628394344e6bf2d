import ./sheet { parse, steps_of }

test "a column's own cells say whether its comma is a decimal one" {
  expect steps_of("a;b\n1;1,5\n2;1,25\n", 1) == [:fall]
  expect steps_of("a;b\n1;1.5\n2;1.250\n", 1) == [:fall]
  expect steps_of("a;b\n1;950\n2;1.200\n", 1) == [:rise]
  expect steps_of("a,b\n1,950\n2,1.200\n", 1) == [:fall]
  expect steps_of("a,b\n1,\"1,5\"\n2,\"1,250\"\n", 1) == [:fall]
}

test "a column of whole amounts is read as its neighbors are" {
  expect steps_of("Sleep;Rent\n7.5;$950\n7.1;$1,200\n", 1) == [:rise]
  expect steps_of("Kaffee\tMiete\n3,50\t950 €\n3,80\t1.200 €\n", 1) == [:rise]
}

test "a column doesn't follow neighbors that disagree, or only look like numbers" {
  expect steps_of("a;b;Rent\n7.5;3,5;950\n7.1;3,8;1.200\n", 2) == [:rise]
  expect steps_of("a\tb\tRent\n7.5\t3,5\t950\n7.1\t3,8\t1,200\n", 2) == [:rise]
  expect steps_of("Monat;Miete\n09.2026;950\n10.2026;1.200\n", 1) == [:rise]
}

test "with nothing else to go by, the comma is a decimal one only between semicolons" {
  expect steps_of("a;b\n1;950\n2;1.200\n3;oops\n", 1) == [:rise, :gap]
  expect steps_of("a,b\n1,950\n2,1.200\n3,oops\n", 1) == [:fall, :gap]
}

test "a step is in doubt only if the notation decides it and the file suggests the other one" {
  (text, expected) = each(
    ("a|b\n950|1.5\n1,200|2\n", none),
    ("a|b\n1,200|1\n1,5|2\n1,300|3\n", none),
    ("a;b\n950;1,5\n1.200;2\n", none),
    ("a|b\n900|1,5\n950|1\n1.200|2\n", some(1)),
    ("a|b|c\n950|1.5|1,5\n1,200|2|2\n", some(0)),
  )
  sheet = parse(text)
  expect sheet.doubtful_change(sheet.columns[0]) == expected
}
