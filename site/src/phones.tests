test "a phone has seven digits or more, not counting its extension" {
  expect find_all("123 4567") == ["123 4567"]
  expect find_all(each("", "123 456", "123456 ext 4", "1234 and 567", "123\n4567")).is_empty()
}

test "a date isn't a phone, however it's punctuated" {
  date = each(
    "03/05/1984",
    "12/31/1984",
    "03/05/2527",
    "1984/5/31",
    "03 05 1984",
    "31. 5. 1984",
    "03 / 05 / 1984",
    "(03–05–1984)",
    "1984-05-03T10:00:00Z",
    "03 05 1984 14:22",
    "٠٣/٠٥/١٩٨٤",
  )
  expect find_all(date).is_empty()
}

test "a phone that only resembles a date is kept" {
  phone = each("32-05-1984", "13-13-1984", "03-05-5984", "+45 20 12 1984", "+7 4852 12-10-19")
  expect find_all(phone) == [phone]
}

test "a phone keeps its last digits, whatever is stuck to them" {
  expect find_all("+41 79 123 45 67: mobile") == ["+41 79 123 45 67"]
  expect find_all("020 7946 0001-03/05/1984") == ["020 7946 0001"]
}

test "every phone in a column is kept, without the words around it" {
  expect find_all("home: 020 7946 0001 (x4), mob.07700 900123 (evenings)\n555 0123.")
    == ["020 7946 0001 (x4)", "07700 900123", "555 0123"]
  expect find_all("555 0123 (555 0124 at work) extra 4") == ["555 0123", "555 0124"]
}

test "the direction marks that a contacts app puts around a phone are left out" {
  expect find_all("\u{202a}+44\u{a0}7700\u{a0}900123\u{202c}") == ["+44 7700 900123"]
}
