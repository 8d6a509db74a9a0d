// Turns events and the passing of time into commands for the plant. It uses no ports, so the live
// worker and the simulator run the same code.
import ./bunker { Bunker }
import ./duties {
  diverts_a_load, feeds_a_low_hopper, grants_a_request, neglects_a_request, hides_a_safe,
  hides_a_silence, is_locked, keeps_a_hopper_waiting, neglects_a_hopper, neglects_a_truck,
  strands_a_truck,
}
import ./events { Event, Refusal }
import ./ledger { Remark, books, heard, keeps_rules, replay }
import ./locks { Part }
import ./orders { Order, Side }
import ./planner
import ./plant { Cell, Column, Plant }
import ./trucks { Tipping }

pub type Command =
  | crane(Order)
  | tip(Tipping)
  | crane_alarm(Order)
  | door_alarm(Tipping)
  | hopper_alarm(Column)
  | safe(Part)

pub type Controller {
  pub readonly bunker: Bunker,
  pub readonly transcript: ProofOnly<List<Remark>> = proof_only([]),
  last_order: Size = 0,
}
  // The books change only by what was heard and sent, and every command was allowed at its time.
  claim books(@bunker) == replay(@bunker.plant, @transcript)
  claim keeps_rules(@bunker.plant, @transcript)
  // No number is used twice, so a late answer to one order can't free another's stretch.
  claim order_numbers(@transcript) == range_list(1, @last_order + 1)
  claim every method { @bunker.plant == old @bunker.plant }
  claim every method except [hear] { @bunker.pit == old @bunker.pit }

pub spec fn sent(commands: [Command]) -> [Remark] { commands.map(command => Remark.sent(command)) }

spec fn order_numbers(transcript: [Remark]) -> [Int] {
  last = transcript.last() else return []
  before = order_numbers(transcript[..transcript.size - 1])
  if last is :sent(:crane(order)) { before + [order.id] } else { before }
}

pub fn Controller.new(plant: Plant) -> Controller {
  claim result.bunker.plant == plant and result.transcript.size == 0

  Controller { bunker: Bunker.new(plant) }
}

pub fn Controller.advance(edit self, now: Int) {
  claim @transcript == old @transcript + [Remark.clock(now)]

  // A rest excuses a low hopper's wait, so none may outlast its time.
  claim @bunker.now == now and every _, until in @bunker.rests.until { until > now }

  @bunker.advance(now)
  @transcript = proof_only(@transcript + [Remark.clock(now)])
}

pub fn Controller.hear(edit self, event: Event) {
  claim succeeds == books(old @bunker).accepts(event, old @bunker.pit, old @bunker.plant)
  claim (fails Refusal.off_course) == books(old @bunker).is_off_course(event)
  claim if fails { identical(self, old self) }
  claim if succeeds {
    @transcript == old @transcript + [heard(event, old @bunker.pit, @bunker.pit)]
  }

  claim if succeeds {
    books(old @bunker).is_booked_to_its_pile(event, old @bunker.pit, @bunker.pit)
  }

  // Whatever the books have, a crane is never held up over a load that its grab can hold.
  claim if event is :grabbed(it)
      and it.kg <= old @bunker.plant.grab_kg
      and books(old @bunker).open_order(it.order) is some(order)
      and order.move is :grab(_, _, _) {
    succeeds
  }

  spec before = @bunker.pit
  @bunker.apply(event)
  @transcript = proof_only(@transcript + [heard(event, before, @bunker.pit)])
}

// Whether the door is one of the plant's, and the truck's load fits on the pile beneath it.
pub spec fn fits(tip: Tipping, bunker: Bunker) -> Bool {
  bunker.plant.doors.has(tip.door) and any at, cell in bunker.pit.cells {
    cell.column == tip.door
      and cell.row == 1
      and bunker.pit.piles[at].kg + tip.truck.load.kg <= bunker.plant.pile_kg
  }
}

// Starts all that can start, and returns the commands for it.
pub fn Controller.direct(edit self) -> List<Command> {
  // The commands are just what the transcript gains, so the claims on it cover them.
  claim @transcript == old @transcript + sent(result)
  claim every command in result {
    if command is :tip(tip) { fits(tip, @bunker) }
  }

  claim not neglects_a_hopper(@bunker) and not neglects_a_truck(@bunker)
  claim not strands_a_truck(@bunker) and not hides_a_silence(@bunker)
  claim not hides_a_safe(@bunker) and not neglects_a_request(@bunker)

  var commands = @raise_alarms()
  while @report_silence() is some(alarm) { commands.push(alarm) }
  commands.append(@announce_locks())
  while @start_next() is some(command) { commands.push(command) }
  commands
}

// What's overdue keeps its part of the rail, but the planner stops counting on it.
fn Controller.raise_alarms(edit self) -> List<Command> {
  claim @transcript == old @transcript + sent(result)
  claim every command in result { is_alarm(command) }

  var alarms = List<Command>()
  for side in Side.all {
    invariant books(@bunker) == books(old @bunker)

    crane = @bunker.rail.crane(side)
    order = crane.order else continue
    if crane.condition is :working and @bunker.now - order.sent_at > @bunker.plant.order_timeout_s {
      @bunker.rail.mark_crane_overdue(side)
      alarms.push(:crane_alarm(order))
    }
  }

  for tip in @bunker.rail.mark_doors_overdue(@bunker.now - @bunker.plant.tipping_timeout_s) {
    alarms.push(:door_alarm(tip))
  }

  proof alarms_change_nothing(@bunker.plant, @transcript, alarms)
  @transcript = proof_only(@transcript + sent(alarms))
  alarms
}

spec fn is_alarm(command: Command) -> Bool { command is :crane_alarm(_) | :door_alarm(_) }

proof fn alarms_change_nothing(plant: Plant, transcript: [Remark], alarms: [Command]) {
  require every command in alarms { is_alarm(command) }
  claim replay(plant, transcript + sent(alarms)) == replay(plant, transcript)
  claim keeps_rules(plant, transcript + sent(alarms)) == keeps_rules(plant, transcript)
  claim order_numbers(transcript + sent(alarms)) == order_numbers(transcript)

  if alarms.size > 0 {
    alarms_change_nothing(plant, transcript, alarms[..alarms.size - 1])
  }
}

fn Controller.report_silence(edit self) -> Command? {
  claim if result is some(command) {
    command is :hopper_alarm(_) and @transcript == old @transcript + [Remark.sent(command)]
  } else {
    identical(self, old self) and not hides_a_silence(@bunker)
  }

  at = try @bunker.unreported_silence()
  @bunker.hoppers[at].is_silence_reported = true
  alarm = Command.hopper_alarm(@bunker.hoppers[at].plan.column)
  @transcript = proof_only(@transcript + [Remark.sent(alarm)])
  alarm
}

// Returns each `safe` that's due, in the order of locking.
pub fn Controller.announce_locks(edit self) -> List<Command> {
  claim @transcript == old @transcript + sent(result) and not hides_a_safe(@bunker)
  claim every command in result { command is :safe(_) }

  var commands = List<Command>()
  while @announce_lock() is some(command) { commands.push(command) }
  commands
}

fn Controller.announce_lock(edit self) -> Command? {
  claim if result is some(command) {
    command is :safe(_) and @transcript == old @transcript + [Remark.sent(command)]
  } else {
    identical(self, old self) and not hides_a_safe(@bunker)
  }

  at = try @bunker.unannounced_lock()
  @bunker.locks[at].is_announced = true
  safe = Command.safe(@bunker.locks[at].part)
  @transcript = proof_only(@transcript + [Remark.sent(safe)])
  safe
}

fn Controller.start_next(edit self) -> Command? {
  claim @transcript
    == if result is some(command) {
      old @transcript + [Remark.sent(command)]
    } else {
      old @transcript
    }

  // No grab is taken for mixing while any unlocked hopper is below its minimum, or may be.
  claim if result is some(:crane(order)) and order.move.is_mixing() {
    every hopper in @bunker.hoppers {
      is_locked(@bunker, :hopper(hopper.plan.column))
        or hopper.level_kg is some(level) and level >= hopper.plan.min_kg
    }
  }

  claim if neglects_a_hopper(old @bunker) {
    result is some(:crane(order)) and feeds_a_low_hopper(old @bunker, order.move)
  }

  claim if keeps_a_hopper_waiting(old @bunker) and result is some(command) {
    command is :crane(order)
      and if order.move is :grab(_, _, _) { feeds_a_low_hopper(old @bunker, order.move) }
  }

  claim if result is some(:crane(order)) {
    not diverts_a_load(old @bunker, order.crane, order.move)
  }

  claim if neglects_a_request(old @bunker) {
    result is some(:tip(_))
      or result is some(:crane(order))
        and (order.move is :drop(_) | :feed(_)
          or grants_a_request(old @bunker, order.crane, order.move, order.stretch))
  }

  claim if result is none { identical(self, old self) and not neglects_a_truck(@bunker) }
  claim if result is none { not strands_a_truck(@bunker) }
  claim if hides_a_safe(@bunker) { hides_a_safe(old @bunker) }

  // What's sent out is what the rail has on record, so the rail's claims cover it.
  claim if result is some(:crane(order)) { @bunker.rail.crane(order.crane).order == order }
  claim if result is some(:tip(tip)) { @bunker.rail.tipping.has(tip) }

  // A door goes to the truck at the head of the queue, and only if its load fits beneath.
  claim if result is some(:tip(tip)) {
    (old @bunker).gate.queue.first() == tip.truck and fits(tip, @bunker)
  }

  command: Command = match try planner.next_step(@bunker) {
    :send(job) => {
      @last_order += 1
      order = Order {
        id: @last_order,
        crane: job.crane,
        move: job.move,
        stretch: job.stretch,
        sent_at: @bunker.now,
      }

      @bunker.book_order(order)
      :crane(order)
    }
    :open(door) => {
      tip = Tipping { truck: @bunker.gate.release(0, @bunker.now), door, since: @bunker.now }
      @bunker.rail.open_door(tip)
      :tip(tip)
    }
  }

  @transcript = proof_only(@transcript + [Remark.sent(command)])
  command
}
