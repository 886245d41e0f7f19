// Real motors and pickups, behind a controller that speaks the protocol in README.md.
import error
import net
import settings
import streams
import ./budget { Step, StringIndex }
import ./note { Hertz }
import ./pegs { Pegs }
import ./tensions { string_number }

const max_answer_bytes = 256

pub data Rig { address: settings.Peer }

// Each command has a connection of its own, so a late answer can't be taken for another command's.
fn Rig.ask(self, command: Str) -> Text {
  connection = net.connect(@address.host, @address.port)
  connection.add("{command}\n")
  var lines = streams.LineReader.new_fail_fast(max_answer_bytes)
  if not connection.next_line(edit lines) { fail error.other("the rig hung up") }
  lines.line().trim().utf8_lossy()
}

fn parse_pitch(answer: Str) -> Hertz? { Hertz.of(try answer.to_float()) }

pub Rig is Pegs {
  fn turn(self, string: StringIndex, step: Step) -> Pegs.turn {
    // The command names this string and this step. It's sent once, and only `done` confirms it.
    claim before Rig.ask(_, sent) { sent == "turn {6 - string} {step}" }
    claim Rig.ask.calls.size == 1
    claim (result is :done) == (last Rig.ask(_, _) returned reply and reply == "done")

    command = "turn {string_number(string)} {step}"
    answer = @ask(command) catch e {
      Log.line("tuner: {command} got no answer: {e}")
      return :failed
    }

    if answer == "done" { return :done }
    Log.line("tuner: {command} got the answer {answer}")
    :failed
  }

  fn listen(self, string: StringIndex) -> Pegs.listen {
    // A pitch is the number that the rig gave when it was asked for this string's.
    claim before Rig.ask(_, sent) { sent == "listen {6 - string}" }
    claim if result is :heard(heard) {
      last Rig.ask(_, _) returned reply and reply.to_float() is some(hertz) and hertz == heard
    }

    command = "listen {string_number(string)}"
    answer = @ask(command) catch e {
      Log.line("tuner: {command} got no answer: {e}")
      return :silent
    }

    if parse_pitch(answer) is some(pitch) { return :heard(pitch) }
    if answer != "silent" { Log.line("tuner: {command} got the answer {answer}") }
    :silent
  }
}

expect parse_pitch("82.41") == 82.41
expect parse_pitch(each("", "silent", "0", "-82", "nan", "inf", "1e9", "82 Hz")) is none
