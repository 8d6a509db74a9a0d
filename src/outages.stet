// The outages that a simulation is to try, as the locks and unlocks that its plant will send.
import csv
import ./events { Event }
import ./locks { Part }

pub data Outage { what: Part, from: Duration, until: Duration }
Outage is csv.Csv

pub data BadOutage { what: Part, reason: Text }

// A lock or an unlock, and when it's due.
pub data Notice { at: Duration, event: Event }

pub fn parse(text: Str) -> List<Outage> {
  rows = csv.decode<Outage>(text, ',')
  for row in rows {
    if row.from < 0s {
      fail BadOutage { what: row.what, reason: "it begins before the start" }
    }

    if row.until <= row.from {
      fail BadOutage { what: row.what, reason: "it doesn't end after it begins" }
    }
  }

  rows
}

// These go by time, then unlocks first, and then in the order of the outages.
pub fn notices(outages: [Outage]) -> List<Notice> {
  unlocks = outages.map(it => Notice { at: it.until, event: :unlock(it.what.name()) })
  locks = outages.map(it => Notice { at: it.from, event: :lock(it.what.name()) })
  (unlocks + locks).sorted_by(notice => notice.at)
}
