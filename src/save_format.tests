import ./plan { Plan }

const hut = `{"name":"Hut \"2\"","plan":{"width":3,"depth":2,"tiles":`
  + `["wall","wall","wall","wall","window","door"]},"best":100}`

fn sealed(body: Str) -> List<u8> { concat([header(body), body]) }

fn with_own(houses: [Text]) -> List<u8> {
  sealed(`{"built_in_scores":[["studio",83]],"own":[` + houses.join(",") + "]}")
}

test "a save has each house and each best score, and is written back the same" {
  saved = with_own([hut])
  houses = try decode(saved)
  expect houses.size() == 6 and houses.best(0) is none and houses.best(1) == 83
  expect houses.name(5) == `Hut "2"`
    and houses.plan(5) == Plan("###\n#WD")
    and houses.is_approved(5)
  expect encode(houses) == saved
}

test "a save that's cut short, or has any one bit changed, is damaged" {
  saved = with_own([hut])
  for at in 0..saved.size {
    expect decode(saved[..at]) is none
    for bit in 0..8 {
      var changed = copy saved
      changed[at] ^= u8(1 << bit)
      expect decode(changed) is none
    }
  }
}

test "a save that the game couldn't have made is damaged, even with a good checksum" {
  (good, bad) = each(
    ("100", "101"),
    (`"width":3`, `"width":4`),
    (`["wall",`, `["door",`),
    (`"wall","wall","window"`, `"floor","wall","floor"`),
    (`Hut \"2\"`, ""),
    (`Hut \"2\"`, "seventeen letters"),
    (`"best"`, `"from_a_later_version"`),
  )

  expect hut.contains(good) and decode(with_own([hut.replace(good, bad)])) is none
}

test "a save has up to 20 houses" {
  count = each(20, 21)
  saved = with_own(List.filled_by(count, i => hut.replace("Hut", "Hut {i}")))
  expect (decode(saved) is none) == (count == 21)
}
