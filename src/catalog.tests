import unicode

fn chars_where(is_wanted: fn(Char) -> Bool) -> List<Char> {
  List.filled_by(0x10000, code => Char.of(u32(code))).filter_map(c => c).filter(is_wanted)
}

test "any kind of space parts two words, however many there are" {
  for space in chars_where(c => c.is_space()) {
    name = "{space}Raphus{space}{space}cucullatus{space}"
    expect name_key(name) == "raphus cucullatus" and genus_key(name) == "raphus"
  }
}

test "a character that can't be seen makes no difference to a name" {
  for unseen in chars_where(c => unicode.is_default_ignorable(c)) {
    expect name_key("{unseen}Ra{unseen}phus {unseen} cucullatus{unseen}") == "raphus cucullatus"
  }
}

test "numbers that look different stay different" {
  numbers = ["AV 1", "AV1", "AV-1", "AV.1", "AV 10", "AV 1 0", "ÅV 1"]
  expect Set.of(numbers.map(number => name_key(number))).size == numbers.size
}
