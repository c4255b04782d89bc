import ./plan { Plan }

const hut = `{"stet_version":2,"name":"Hut \"2\"","plan":{"width":3,"depth":2,"tiles":`
  + `["wall","wall","wall","wall","window","door"]},"best":100,"is_approved":true}`

// The same house, as it was saved before mix could be ordered.
const old_hut = `{"name":"Hut \"2\"","plan":{"width":3,"depth":2,"tiles":`
  + `["wall","wall","wall","wall","window","door"]},"best":100}`

fn sealed(body: Str) -> List<u8> { concat([header(body), body]) }

fn with_own(houses: [Text]) -> List<u8> {
  sealed(`{"built_in_scores":[["studio",83]],"own":[` + houses.join(",") + "]}")
}

test "a save has each house and each best score, and is written back the same" {
  saved = with_own([hut])
  houses = try decode(saved)
  expect houses.size() == 6 and houses.best(0) is none and houses.best(1) == 83
  expect houses.name(5) == `Hut "2"`
    and houses.plan(5) == Plan("###\n#WD")
    and houses.is_approved(5)
  expect encode(houses) == saved
}

test "in an old save, a house is approved if it scored 100" {
  (best, is_approved) = each((`,"best":100`, true), (`,"best":99`, false), ("", false))
  houses = try decode(with_own([old_hut.replace(`,"best":100`, best)]))
  expect houses.is_approved(5) == is_approved
  expect encode(houses)
    == with_own([hut.replace(`,"best":100`, best).replace("true", "{is_approved}")])
}

test "a draft that scored 100 is still a draft when it's read back" {
  saved = with_own([hut.replace("true", "false")])
  houses = try decode(saved)
  expect houses.best(5) == 100 and not houses.is_approved(5) and encode(houses) == saved
}

test "a house can't be saved as approved without a score of 100" {
  expect decode(with_own([hut.replace(`,"best":100`, each(`,"best":99`, ""))])) is none
}

test "a save that's cut short, or has any one bit changed, is damaged" {
  saved = with_own([hut])
  for at in 0..saved.size {
    expect decode(saved[..at]) is none
    for bit in 0..8 {
      var changed = copy saved
      changed[at] ^= u8(1 << bit)
      expect decode(changed) is none
    }
  }
}

test "a save that the game couldn't have made is damaged, even with a good checksum" {
  (good, bad) = each(
    ("100", "101"),
    (`"width":3`, `"width":4`),
    (`["wall",`, `["door",`),
    (`"wall","wall","window"`, `"floor","wall","floor"`),
    (`Hut \"2\"`, ""),
    (`Hut \"2\"`, "seventeen letters"),
    (`"best"`, `"from_a_later_version"`),
  )

  house = each(hut, old_hut)
  expect house.contains(good) and decode(with_own([house.replace(good, bad)])) is none
}

test "a save has up to 20 houses" {
  count = each(20, 21)
  saved = with_own(List.filled_by(count, i => hut.replace("Hut", "Hut {i}")))
  expect (decode(saved) is none) == (count == 21)
}
