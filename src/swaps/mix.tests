// Each member is named for the qualifications that they hold, a letter for each.
fn can_staff(members: Str, needs: Str) -> Bool {
  crew: List<Text> = members.words().map(word => "{word}")
  qualifications = Map.of(crew, name => (name, Set.of(letters(name))))
  has_mix(Squad { qualifications, min_rest: 0s }, crew, letters(needs))
}

fn letters(word: Str) -> List<Text> { word.char_list().map(letter => "{letter}") }

test "a driver and two medics" {
  expect can_staff("m1 d2 m3", "dmm")
  expect can_staff("m1 x2 d3 m4", "dmm")
  expect not can_staff("m1 d2 d3", "dmm")
}

test "a person with two qualifications fills only one position" {
  expect not can_staff("dm1 m2", "dmm")
  expect not can_staff("dm1 m2 x3", "dmm")
}

test "people move over to make room" {
  expect can_staff("dm1 d2 m3", "dmm")
  expect can_staff("ab1 bc2 cd3 a4", "abcd")
}

test "empty crews and mixes" {
  expect can_staff("", "")
  expect not can_staff("", "d")
}

test "a stranger holds no qualification" {
  expect not has_mix(Squad { qualifications: Map(), min_rest: 0s }, ["zed"], ["driver"])
}
