// Runs the controller against the simulated plant, in simulated time.
import csv
import json
import ./controller { Controller }
import ./events { Arrival, Event, Refusal }
import ./messages { Message }
import ./outages { BadOutage, Outage }
import ./plant { Plant }
import ./report { clock_text }
import ./site { Conditions, Delivery, Site }
import ./waste { Heat, Weight }

data ScheduleRow { truck: Text, arrives: Duration, kg: Weight, heat: Heat }
ScheduleRow is csv.Csv

pub data BadTruck { truck: Text, reason: Text }

pub fn parse_schedule(text: Str, end_s: Int) -> List<Delivery> {
  csv.decode<ScheduleRow>(text, ',').map(row => {
    if not (0s <= row.arrives <= Duration.from_seconds(end_s)) {
      fail BadTruck { truck: row.truck, reason: "it doesn't arrive by {clock_text(end_s)}" }
    }

    arrival = Arrival { truck: row.truck, kg: row.kg, heat: row.heat }
    Delivery { at_s: row.arrives.seconds(), arrival }
  })
}

pub type Simulation { pub readonly site: Site, pub readonly controller: Controller }

// All that was said in one second.
pub data Exchange { time_s: Int, heard: List<Event>, sent: List<Message> }

pub fn Simulation.new(
  plant: Plant,
  deliveries: [Delivery],
  conditions: Conditions,
  outages: [Outage] = [],
) -> Simulation {
  Simulation {
    site: Site.new(plant, deliveries, conditions, outages),
    controller: Controller.new(plant),
  }
}

pub fn Simulation.step(edit self) -> Exchange { @exchange(@site.step()) }

// Tells the controller what has happened in the site's last second, and passes on its orders.
fn Simulation.exchange(edit self, take heard: List<Event>) -> Exchange {
  now = @site.now
  @controller.advance(now)
  for event in heard {
    @controller.hear(event) catch Refusal(refusal) {
      match event {
        :arrived(arrival) => fail BadTruck { truck: arrival.truck, reason: refusal.message }
        :lock(name) => fail BadOutage { what: name.checked_part(), reason: refusal.message }
        else => panic("the site and the books disagree: {refusal.message}")
      }
    }
  }

  // The hoppers are read every few seconds, which is often enough to notice other timeouts.
  is_quiet = heard.is_empty() and @controller.bunker.unreported_silence() is none
  commands = if is_quiet { List() } else { @controller.direct() }
  sent = commands.map(command => Message.of(command))
  for message in sent { @site.obey(message) }
  Exchange { time_s: now, heard, sent }
}

// A line for each event and message, leaving out the hoppers' readings.
pub fn Exchange.trace(self) -> Text {
  var text = ""
  for event in @heard {
    if event is not :level(_) { text.add("{clock_text(@time_s)} < {json.encode(event)}\n") }
  }

  for message in @sent { text.add("{clock_text(@time_s)} > {json.encode(message)}\n") }
  text
}
