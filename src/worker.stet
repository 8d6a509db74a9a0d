// The live worker. One task listens to the plant, one writes to it, and one owns the controller,
// so the clock keeps running while the plant is silent, and events are timed as they come even if
// the plant is slow to read.
import io
import json
import queue { Queue }
import tasks
import ./controller { Controller }
import ./events { Event, Refusal }
import ./ledger { Remark, books, heard }
import ./messages { Message, RefusedLine }
import ./plant { Plant }
import ./report { Report }

const queue_size = 1024

pub type Failure = input_failed(io.Error) | output_failed(io.Error) | crane_off_course(line: Int)

data Line { number: Int, bytes: List<u8> }

type Worker { controller: Controller, refused_lines: Int = 0, off_course_line: Int? = none }
  claim every method {
    if old @off_course_line is not none { @off_course_line is not none }
  }

// Works until the input ends or the task is canceled, and then sends a last report. Returns the
// number of lines that it refused.
pub fn run(plant: Plant, report_every: Duration) -> Int {
  // The claims on these three cover all that the controller hears and says.
  claim never uses Controller.hear except [Worker.answer]
  claim never uses Controller.direct except [Worker.commands]
  claim never uses Controller.announce_locks except [Worker.opening, Worker.commands]

  Queue<Line>.new(queue_size).with_handle(inbox => {
    Queue<Message>.new(queue_size).with_handle(outbox => {
      // A cancel stops only the listener. The others finish what it has handed on.
      (refused_lines, _, _) = tasks.all(
        () => tasks.uncanceled(forever, () => direct(plant, report_every, inbox, outbox)),
        () => listen(inbox),
        () => tasks.uncanceled(forever, () => speak(outbox)),
      )
      refused_lines
    })
  })
}

fn listen(inbox: fn(take queue.Request<Line>) -> queue.Response<Line>) {
  var input = io.stdin(), number = 0
  loop {
    next = input.read_line() catch e {
      queue.close(inbox)
      if tasks.is_canceled() { return }
      fail Failure.input_failed(e)
    }

    number += 1
    bytes = next else break
    if not queue.put(inbox, Line { number, bytes }) { break }
  }

  queue.close(inbox)
}

fn speak(outbox: fn(take queue.Request<Message>) -> queue.Response<Message>) {
  while queue.pop(outbox) is :ok(message) {
    io.write_stdout("{json.encode(message)}\n") catch e {
      queue.close(outbox)
      fail Failure.output_failed(e)
    }
  }
}

fn direct(
  plant: Plant,
  report_every: Duration,
  inbox: fn(take queue.Request<Line>) -> queue.Response<Line>,
  outbox: fn(take queue.Request<Message>) -> queue.Response<Message>,
) -> Int {
  var worker = Worker { controller: Controller.new(plant) }, report_due = report_every
  started = Clock.monotonic()
  for message in worker.opening() { _ = queue.put(outbox, message) }
  while worker.off_course_line is none {
    next = tasks.limit_waits(1s, () => queue.pop(inbox))
    elapsed = Clock.monotonic() - started
    worker.controller.advance(elapsed.seconds())
    var messages = match next {
      :ok(line) => worker.answer(line)
      :not_yet => worker.commands()
      :done => break
    }

    if elapsed >= report_due {
      messages.push(worker.report())
      report_due = elapsed.round_down(report_every) + report_every
    }

    // The outbox is only closed if the writer has failed, and that failure ends the run.
    for message in take messages { _ = queue.put(outbox, message) }
  }

  _ = queue.put(outbox, worker.report())
  queue.close(outbox)
  if worker.off_course_line is some(line) { fail Failure.crane_off_course(line) }
  worker.refused_lines
}

// Whether the transcript has gained just these messages' commands, in order.
spec fn is_told(messages: [Message], before: [Remark], after: [Remark]) -> Bool {
  before.is_prefix_of(after)
    and after.size == before.size + messages.size
    and every at, message in messages {
      after[before.size + at] is :sent(command) and message.says(command)
    }
}

spec fn is_refusal(messages: [Message], line: Line, before: [Remark], after: [Remark]) -> Bool {
  messages.first() is some(:refused(refused))
    and refused.line == line.number
    and is_told(messages[1..], before, after)
}

// What the plant file locks is safe from the start, even if no line ever comes.
fn Worker.opening(edit self) -> List<Message> {
  claim is_told(result, old @controller.transcript, @controller.transcript)

  @controller.announce_locks().map(command => Message.of(command))
}

fn Worker.answer(edit self, line: Line) -> List<Message> {
  // The controller hears the line's event, or else the plant is told that it was refused.
  claim if line.bytes.trim().is_empty() {
    is_told(result, old @controller.transcript, @controller.transcript)
  } else if json.decode_strict<Event>(line.bytes, ignores_unknown_names: true) returns event
      and books(old @controller.bunker)
        .accepts(event, old @controller.bunker.pit, old @controller.bunker.plant) {
    is_told(
      result,
      old @controller.transcript
        + [heard(event, old @controller.bunker.pit, @controller.bunker.pit)],
      @controller.transcript,
    )
  } else {
    is_refusal(result, line, old @controller.transcript, @controller.transcript)
  }

  // A crane that's off course stops all orders, at once and for good.
  claim if not line.bytes.trim().is_empty()
      and json.decode_strict<Event>(line.bytes, ignores_unknown_names: true) returns event
      and books(old @controller.bunker).is_off_course(event) {
    @off_course_line is not none and result.size == 1
  }

  if line.bytes.trim().is_empty() { return @commands() }

  // Plain `decode` would mend a garbled name, which could then be taken for another truck's.
  event = json.decode_strict<Event>(line.bytes, ignores_unknown_names: true) catch e {
    return @refuse(line, "{e}")
  }

  @controller.hear(event) catch refusal {
    if refusal is :off_course { @off_course_line = line.number }
    return @refuse(line, refusal.message)
  }

  @commands()
}

fn Worker.refuse(edit self, line: Line, reason: Str) -> List<Message> {
  claim is_refusal(result, line, old @controller.transcript, @controller.transcript)

  @refused_lines += 1
  [Message.refused(RefusedLine { line: line.number, reason })] + @commands()
}

// With a crane off course, no stretch of the rail is known to be clear, so there are none.
fn Worker.commands(edit self) -> List<Message> {
  claim is_told(result, old @controller.transcript, @controller.transcript)
  claim if old @off_course_line is not none { result.is_empty() }

  if @off_course_line is not none { return [] }
  @controller.direct().map(command => Message.of(command))
}

fn Worker.report(self) -> Message { :report(Report.of(@controller.bunker)) }
