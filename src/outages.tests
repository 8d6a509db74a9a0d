const header = "what,from,until\n"

test "each kind of part can have an outage" {
  expect parse(
    "{header}hopper 1,0:20:00,0:55:00\ndoor 12,0:00:00,0:00:01\ncrane east,1:00:00,900:00:00\n"
  )
    == [
      Outage { what: :hopper(1), from: 20m, until: 55m },
      Outage { what: :door(12), from: 0s, until: 1s },
      Outage { what: :crane(:east), from: 1h, until: 900h },
    ]
  expect parse(header).is_empty()
}

test "a malformed row is refused" {
  what = each("", "hopper", "hopper ", "hopper west", "hopper 1 2", "crane 1", "Door 2", "pile 2")
  expect parse("{header}{what},0:00:00,0:00:01\n") fails csv.RecordError {
    column: "what",
    line: 2,
    ..,
  }

  expect parse("{header}door 2,0:00:00,\n") fails csv.RecordError { column: "until", .. }
  expect parse("{header}door 2,0:00:00\n") fails csv.ParseError { .. }
}

test "an outage has to begin in the run or later, and end after it begins" {
  times = each("0:10:00,0:10:00", "0:10:00,0:09:59", "-0:00:01,0:10:00")
  expect parse("{header}door 2,{times}\n") fails BadOutage { what: :door(2), .. }
}

test "notices go by time, then unlocks first, then in the file's order" {
  (a, b, c) = (Part.door(3), Part.door(2), Part.hopper(1))
  sent = notices([
    Outage { what: a, from: 1s, until: 9s },
    Outage { what: b, from: 1s, until: 9s },
    Outage { what: c, from: 0s, until: 1s },
  ])
  expect sent == [
    Notice { at: 0s, event: :lock(c.name()) },
    Notice { at: 1s, event: :unlock(c.name()) },
    Notice { at: 1s, event: :lock(a.name()) },
    Notice { at: 1s, event: :lock(b.name()) },
    Notice { at: 9s, event: :unlock(a.name()) },
    Notice { at: 9s, event: :unlock(b.name()) },
  ]
}
