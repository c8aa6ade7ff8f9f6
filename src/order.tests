// Each letter is an item.
fn positions(first: Str, new: Str, second: Str) -> List<Positions> {
  first.bytes.map(letter => Positions {
    first: first.find(letter) else panic("it's from there"),
    new: new.find(letter) else panic("not in {new}"),
    second: second.find(letter) else panic("not in {second}"),
  })
}

fn orders(letters: Str) -> List<Text> {
  if letters.is_empty() { return [""] }
  var all = List<Text>()
  for at in 0..letters.size {
    for rest in orders("{letters[..at]}{letters[at + 1..]}") {
      all.push("{letters[at..at + 1]}{rest}")
    }
  }

  all
}

test "a shuffled tie excuses only moves within the tie" {
  expect not is_broken(positions("abcde", "bcade", "cabde"))
  expect is_broken(positions("abcde", each("abced", "dabce"), "cabde"))
}

test "in every order of four items, the new list has to begin with any set that both old ones do" {
  for new in orders("abcd") {
    for second in orders("abcd") {
      expected = [1, 2, 3].any(size => {
        start = Set.of("abcd".bytes[..size])
        Set.of(second.bytes[..size]) == start and Set.of(new.bytes[..size]) != start
      })

      expect is_broken(positions("abcd", new, second)) == expected
      expect varies(positions("abcd", new, second)) == (second != "abcd")
    }
  }
}
