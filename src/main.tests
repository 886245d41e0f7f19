// These tests run the real main on a simulated machine.
import unix { SignalKind }
import server/scenarios { CommandResult, run_command, start_command, wait }
import ./guitars { SlowRig }
import ./opening { open_budget }

const electric = "--scale 25.5 --gauges 46w,36w,26w,17,13,10"
const to_standard = "{electric} --tuning E2,A2,D3,G3,B3,E4"
const from_flat = "--simulate D2,G2,C3,F3,A3,D4"

const tuned = """
  string  note      Hz  cents    lb
  6       E2     82.37   -0.8  17.9  in tune
  5       A2    109.95   -0.8  19.5  in tune
  4       D3    146.77   -0.8  18.1  in tune
  3       G3    195.91   -0.8  16.5  in tune
  2       B3    246.82   -0.8  15.4  in tune
  1       E4    329.47   -0.8  16.2  in tune

  """

fn with_tool(scene: fn()) { scenarios.run(main, autostart: false, scene) }

// Runs with these changes in place of any usual options that have the same names.
fn run_changed(usual: Str, changes: Str) -> CommandResult {
  kept = usual.words().list().chunks(2).filter(option => not changes.contains(option[0]))
  run_command("{kept.map(option => option.join(" ")).join(" ")} {changes}")
}

test "a guitar is tuned and reported" with scenarios {
  with_tool(() => {
    expect run_command("{to_standard} --min-tension 60 --max-tension 120 {from_flat}")
      == CommandResult { stdout: tuned }
  })
}

test "the README's example takes under three seconds" with scenarios {
  with_tool(() => {
    process = start_command("{to_standard} --min-tension 60 --max-tension 120 {from_flat}")
    expect process.wait_for_exit(2.9s) == 0
  })
}

const in_dadgad = """
  string  note      Hz  cents    lb
  6       D2     73.45   +0.8  20.5  in tune
  5       A2    110.04   +0.7  28.9  in tune
  4       D3    146.91   +0.9  29.9  in tune
  3       G3    196.07   +0.7  30.0  in tune
  2       A3    220.10   +0.8  18.4  in tune
  1       D4    293.80   +0.8  18.4  in tune

  """

test "an acoustic guitar comes down to another tuning" with scenarios {
  guitar = "--scale 25.4 --gauges 53b,42b,32b,24b,16,12 --min-tension 130 --max-tension 170"
  with_tool(() => {
    expect run_command("{guitar} --tuning D2,A2,D3,G3,A3,D4 --simulate E2,A#2,D3,G#3,B3,E4")
      == CommandResult { stdout: in_dadgad }
  })
}

const in_e_flat = """
  string  note      Hz  cents    lb
  6       Eb2    77.79   +0.2  15.9  in tune
  5       Ab2   103.84   +0.3  17.4  in tune
  4       Db3   138.61   +0.2  16.1  in tune
  3       Gb3   185.02   +0.2  14.8  in tune
  2       Bb3   233.11   +0.2  13.7  in tune
  1       Eb4   311.17   +0.2  14.4  in tune

  """

test "sharp and flat strings come to within a cent in a snug range" with scenarios {
  guitar = "{electric} --min-tension 90 --max-tension 106 --simulate F#2,A#2,E3,F3,A3,D4"
  with_tool(() => {
    expect run_command("{guitar} --tuning Eb2,Ab2,Db3,Gb3,Bb3,Eb4 --tolerance 1")
      == CommandResult { stdout: in_e_flat }
  })
}

fn cents_column(report: Str) -> List<F64> {
  report.lines()[1..].map(row => row.words().get(3)?.to_float() else panic("a row has its cents"))
}

// Each step closes less than half of a string's gap, and it stops at a third of the tolerance.
test "strings are tuned to the tolerance that was entered, or else to 3 cents" with scenarios {
  (option, aim) = each(("--tolerance 1.5", 0.5), ("", 1.0), ("--tolerance 30", 10.0))
  with_tool(() => {
    ended = run_command("{to_standard} --min-tension 60 --max-tension 120 {from_flat} {option}")
    cents = cents_column(ended.stdout)
    expect ended.exit_code == 0 and cents.size == 6
    expect cents.all(off => -aim <= off <= -aim / 2.0)
  })
}

test "the default tolerance is exactly 3 cents" with scenarios {
  with_tool(() => {
    expect run_command("--help").stdout.contains("(3 by default)")
  })
}

// The neck has no room for the last few cents of the top string.
test "a string is judged by the tolerance that was entered" with scenarios {
  (tolerance, exit_code, verdict) = each((3, 0, "in tune"), (2, 1, "WON'T SETTLE"))
  guitar = "--min-tension 60 --max-tension 103.65 --simulate E2,A2,D3,G3,B3,D#4"
  with_tool(() => {
    ended = run_command("{to_standard} {guitar} --tolerance {tolerance}")
    expect ended.exit_code == exit_code and ended.stdout.lines()[6].ends_with(verdict)
  })
}

test "a tuning that the neck can't hold is refused" with scenarios {
  with_tool(() => {
    expect run_command("{to_standard} --min-tension 60 --max-tension 100 {from_flat}")
      == CommandResult {
        exit_code: 2,
        stderr: "tuner: this tuning would have 103.6 lb on the neck, above its safe maximum of 100 lb\n",
      }
  })
}

test "a string near its limit stays in tune while the others come down" with scenarios {
  guitar = "--scale 26.1 --gauges 46w,36w,26w,17,13,10 --min-tension 60 --max-tension 140"
  with_tool(() => {
    ended = run_command("{guitar} --tuning D2,G2,C3,F3,A3,G4 --simulate E2,A2,D3,G3,B3,G4")
    expect ended.stderr == ""
    expect ended.exit_code == 0 and ended.stdout.count("in tune") == 6
  })
}

const too_slack =
  "tuner: stopped: the guitar has 82.3 lb on the neck, below its safe minimum of 90 lb\n"

test "a guitar that starts outside its range is left alone" with scenarios {
  with_tool(() => {
    ended = run_command("{to_standard} --min-tension 90 --max-tension 120 {from_flat}")
    expect ended.exit_code == 3 and ended.stdout.count("-200.0") == 6
    expect ended.stderr == too_slack
  })
}

const top_near_breaking = """
  string  note      Hz   cents    lb
  6       E2     82.41     0.0  17.9  UNFINISHED
  5       A2    110.00     0.0  19.5  UNFINISHED
  4       D3    146.83     0.0  18.1  UNFINISHED
  3       G3    196.00     0.0  16.6  UNFINISHED
  2       B3    246.94     0.0  15.4  UNFINISHED
  1       E4    440.00  +500.0  28.9  UNFINISHED

  """

test "a note that may break a string is refused as a target, and stops a run as a start"
    with scenarios {
  usual = "{to_standard} --min-tension 60 --max-tension 120 --simulate E2,A2,D3,G3,B3,E4"
  with_tool(() => {
    refused = run_changed(usual, "--tuning E2,A2,D3,G3,B3,A4")
    expect refused.exit_code == 2 and refused.stdout == "" and refused.stderr.contains("may break")

    stopped = run_changed(usual, "--max-tension 130 --simulate E2,A2,D3,G3,B3,A4")
    expect stopped.exit_code == 3 and stopped.stdout == top_near_breaking
    expect stopped.stderr.contains("may break")
  })
}

const top_an_octave_flat = """
  string  note      Hz    cents    lb
  6       E2     82.41      0.0  17.9  UNFINISHED
  5       A2    110.00      0.0  19.5  UNFINISHED
  4       D3    146.83      0.0  18.1  UNFINISHED
  3       G3    196.00      0.0  16.6  UNFINISHED
  2       B3    246.94      0.0  15.4  UNFINISHED
  1       E4    164.81  -1200.0   4.1  UNFINISHED

  """

fn too_flat(string: Int) -> Text {
  "tuner: stopped: string {string} is over 650 cents flat; check its pickup, or give --slack if it really is that flat\n"
}

fn run_from(start: Str, options: Str = "", min_tension: Int = 60) -> CommandResult {
  run_command(
    "{to_standard} --min-tension {min_tension} --max-tension 120 --simulate {start} {options}"
  )
}

test "a string that's heard an octave flat stops the tuning before it begins" with scenarios {
  with_tool(() => {
    expect run_from("E2,A2,D3,G3,B3,E3")
      == CommandResult { exit_code: 3, stdout: top_an_octave_flat, stderr: too_flat(1) }
  })
}

test "the first string in the table that's too flat and isn't listed is named" with scenarios {
  (start, options, named, flat_row) = each(
    ("A#1,A2,D3,G3,E3,E3", "", 2, "2       B3    164.81   -700.0   6.8  UNFINISHED"),
    ("E1,A2,D3,G3,B3,E3", "--slack 6", 1, "6       E2     41.20  -1200.0   4.5  UNFINISHED"),
  )
  with_tool(() => {
    ended = run_from(start, options)
    expect ended.exit_code == 3 and ended.stderr == too_flat(named)
    expect ended.stdout.count("UNFINISHED") == 6 and ended.stdout.contains(flat_row)
  })
}

test "strings that are listed as slack are tuned, flat or not" with scenarios {
  (start, listed) = each(("E1,A2,D3,G3,B3,E3", "6,1"), ("E2,A2,D3,G3,B3,E4", "1,6,2,5,3,4"))
  with_tool(() => {
    ended = run_from(start, "--slack {listed}")
    expect ended.exit_code == 0 and ended.stdout.count("in tune") == 6 and ended.stderr == ""
  })
}

test "a neck below its minimum comes before a flat string, listed or not" with scenarios {
  with_tool(() => {
    expect run_from("E2,A2,D3,G3,B3,E3", each("", "--slack 1"), min_tension: 100) == CommandResult {
      exit_code: 3,
      stdout: top_an_octave_flat,
      stderr: "tuner: stopped: the guitar has 91.5 lb on the neck, below its safe minimum of 100 lb\n",
    }
  })
}

test "a wrong option is refused, with what it should be" with scenarios {
  (wrong, message) = each(
    ("--scale 648", "from 10 to 50 inches"),
    ("--gauges .046,.036,.026,.017,.013,.010", "six gauges"),
    ("--gauges 46,36,26,17,13,10", "with w or b if wound"),
    ("--tuning EADGBE", "six notes"),
    ("--min-tension 130", "below --max-tension"),
    ("--min-tension 120", "below --max-tension"),
    ("--min-tension=-1", "from 0 to"),
    ("--tolerance 0", "from 1 to 50 cents"),
    ("--tolerance 50.1", "from 1 to 50 cents"),
    ("--tolerance nan", "--tolerance"),
    ("--max-tension nan", "--max-tension"),
    ("--scale 9.9", "from 10 to 50 inches"),
    ("--scale 50.1", "from 10 to 50 inches"),
    ("--slack 7", "--slack"),
    ("--slack 1,1", "--slack"),
    ("--slack=", "--slack"),
    ("--stretch 9", "--stretch"),
    ("--stretch 101", "--stretch"),
    ("--stretch 50.5", "--stretch"),
    ("--stretch=", "--stretch"),
    ("--only 7", "--only"),
    ("--only 6,6", "--only"),
    ("--only=", "--only"),
    ("--rig localhost:7000", "either --rig or --simulate"),
  )
  with_tool(() => {
    ended = run_changed("{to_standard} --min-tension 60 --max-tension 120 {from_flat}", wrong)
    expect ended.exit_code == 2 and ended.stdout == "" and ended.stderr.contains(message)
  })
}

test "Ctrl-C, a kill or a hangup stops the motors, and still reports every string" with scenarios {
  (signal, exit_code) = each((SignalKind.int, 130), (SignalKind.term, 143), (SignalKind.hup, 129))
  with_tool(() => {
    process = start_command("{to_standard} --min-tension 60 --max-tension 120 {from_flat}")
    wait(500ms)
    process.signal(signal)
    expect process.wait_for_exit(1s) == exit_code
    expect process.stdout().count("UNFINISHED") == 6
    expect process.stderr() == "tuner: stopped: interrupted\n"
  })
}

test "a signal leaves time for a round in which every command times out"
    with Pegs = (SlowRig { delay: 1h }) {
  setup = guitars.electric()
  began = Clock.monotonic()
  expect round.turn_pegs(open_budget(setup, setup.tuning.pitches()), [100; 6]).unconfirmed == 0
  expect round.listen_to_all().all(pitch => pitch is none)
  expect Clock.monotonic() - began < time_to_stop
}

fn run_with_nobody_reading(arguments: Str) -> CommandResult {
  process = start_command(arguments, has_piped_output: true)
  process.close_output()
  exit_code = process.wait_for_exit(1m) else panic("the tuner is still running")
  CommandResult { exit_code, stderr: process.stderr() }
}

const report_lost = "tuner: the report was lost: \"standard output\": it's closed\n"

test "a report that can't be written has its own exit code" with scenarios {
  with_tool(() => {
    expect run_with_nobody_reading("{to_standard} --min-tension 60 --max-tension 120 {from_flat}")
      == CommandResult { exit_code: 4, stderr: report_lost }
  })
}

test "the reason for a stop is given even if the report is lost" with scenarios {
  with_tool(() => {
    expect run_with_nobody_reading("{to_standard} --min-tension 90 --max-tension 120 {from_flat}")
      == CommandResult { exit_code: 4, stderr: too_slack + report_lost }
  })
}

fn run_stretch(options: Str) -> CommandResult {
  run_changed(
    "{to_standard} --min-tension 60 --max-tension 120 --simulate E2,A2,D3,G3,B3,E4 --stretch 50",
    options,
  )
}

const restrung = """
  string  note      Hz  cents    lb  peak
  6       E2     82.36   -0.9  17.8   +20  in tune
  5       A2    109.95   -0.8  19.5   +20  in tune
  4       D3    146.76   -0.8  18.1   +20  in tune
  3       G3    195.89   -0.9  16.5   +20  in tune
  2       B3    246.82   -0.8  15.4   +20  in tune
  1       E4    329.48   -0.8  16.2   +20  in tune

  """

test "a guitar that starts in tune is stretched and reported" with scenarios {
  with_tool(() => {
    expect run_stretch("--stretch 20") == CommandResult { stdout: restrung }
  })
}

test "a stretch that has no room is refused, after the tuning itself" with scenarios {
  (options, message) = each(
    ("--max-tension 104.86 --stretch 10", "--stretch has no room for string 5"),
    ("--scale 25.8 --tuning E2,A2,D3,G3,B3,G4", "--stretch has no room for string 1"),
    ("--min-tension 102.03 --tolerance 19", "--stretch has no room for string 5"),
    ("--max-tension 100", "this tuning would have 103.6 lb"),
  )
  with_tool(() => {
    ended = run_stretch(options)
    expect ended.exit_code == 2 and ended.stdout == "" and ended.stderr.contains(message)
  })
}

const peaks_for_the_neck = """
  string  note      Hz    cents    lb  peak
  6       E2     82.41      0.0  17.9   +63  UNFINISHED
  5       A2    110.00      0.0  19.5   +58  UNFINISHED
  4       D3    146.83      0.0  18.1   +62  UNFINISHED
  3       G3    196.00      0.0  16.6   +68  UNFINISHED
  2       B3    246.94      0.0  15.4   +70  UNFINISHED
  1       E4    164.81  -1200.0   4.1   +69  UNFINISHED

  """

const peak_for_the_string = """
  string  note      Hz   cents    lb  peak
  6       E2     92.50  +200.0  22.5   +50  UNFINISHED
  5       A2    123.47  +200.0  24.6   +50  UNFINISHED
  4       D3    164.81  +200.0  22.8   +50  UNFINISHED
  3       G3    220.00  +200.0  20.9   +50  UNFINISHED
  2       B3    277.18  +200.0  19.4   +50  UNFINISHED
  1       G4    369.99  -100.0  20.4   +25  UNFINISHED

  """

test "the planned peaks are reported, even after an early stop" with scenarios {
  with_tool(() => {
    expect run_stretch("--max-tension 106 --simulate E2,A2,D3,G3,B3,E3 --stretch 70")
      == CommandResult { exit_code: 3, stdout: peaks_for_the_neck, stderr: too_flat(1) }

    ended = run_stretch("--tuning E2,A2,D3,G3,B3,G4 --simulate F#2,B2,E3,A3,C#4,F#4")
    expect ended.exit_code == 3 and ended.stdout == peak_for_the_string
    expect ended.stderr.contains("maximum")
  })
}

const new_strings_unturned = """
  string  note      Hz   cents   lb  peak
  6       E2     55.00  -700.0  8.0  +100  UNFINISHED
  5       A2     73.42  -700.0  8.7  +100  UNFINISHED
  4       D3     98.00  -700.0  8.1  +100  UNFINISHED
  3       G3    130.81  -700.0  7.4  +100  UNFINISHED
  2       B3    164.81  -700.0  6.8  +100  UNFINISHED
  1       E4    220.00  -700.0  7.2  +100  UNFINISHED

  """

const new_strings = "--simulate A1,D2,G2,C3,E3,A3"

test "new strings may start under the minimum, but still have to be listed as slack"
    with scenarios {
  with_tool(() => {
    expect run_stretch("{new_strings} --stretch 100 --slack 6,5,4,3,2")
      == CommandResult { exit_code: 3, stdout: new_strings_unturned, stderr: too_flat(1) }

    ended = run_stretch("{new_strings} --slack 6,5,4,3,2,1")
    expect ended.exit_code == 0 and ended.stdout.count("in tune") == 6 and ended.stderr == ""
  })
}

test "the README's example is stretched and in tune within 15 seconds, or 30 in turns"
    with scenarios {
  (max_tension, time) = each((120, 15s), (106, 30s))
  with_tool(() => {
    process = start_command(
      "{to_standard} --min-tension 60 --max-tension {max_tension} {from_flat} --stretch 50"
    )
    expect process.wait_for_exit(time) == 0
    expect process.stdout().count("+50  in tune") == 6
  })
}

// These strings start above their peaks, so the run begins with their hold.
test "a signal cuts a wait short" with scenarios {
  with_tool(() => {
    process = start_command(
      "{to_standard} --min-tension 60 --max-tension 120 --simulate F2,A#2,D#3,G#3,C4,F4 --stretch 50"
    )
    wait(300ms)
    process.signal(:int)
    expect process.wait_for_exit(200ms) == 130
    expect process.stdout().count("+100.0") == 6 and process.stdout().count("+50  UNFINISHED") == 6
    expect process.stderr() == "tuner: stopped: interrupted\n"
  })
}

const only_the_sixth = """
  string  note      Hz   cents    lb
  6       D2     73.42     0.0  14.2  in tune
  5       A2     98.00  -200.0  15.5  left alone
  4       D3    146.83     0.0  18.1  left alone
  3       G3    207.65  +100.0  18.6  left alone
  2       B3    246.94     0.0  15.4  left alone
  1       E4    311.13  -100.0  14.4  left alone

  """

const only_three = """
  string  note      Hz   cents    lb
  6       E2     82.41     0.0  17.9  in tune
  5       A2    116.54  +100.0  21.9  left alone
  4       D3    146.83     0.0  18.1  left alone
  3       G3    185.00  -100.0  14.8  left alone
  2       B3    246.94     0.0  15.4  in tune
  1       E4    329.63     0.0  16.2  in tune

  """

const all_six = """
  string  note      Hz  cents    lb
  6       E2     82.41    0.0  17.9  in tune
  5       A2    110.00    0.0  19.5  in tune
  4       D3    146.83    0.0  18.1  in tune
  3       G3    196.00    0.0  16.6  in tune
  2       B3    246.94    0.0  15.4  in tune
  1       E4    329.63    0.0  16.2  in tune

  """

test "strings that --only doesn't list are left alone, sharp or flat" with scenarios {
  (start, options, stdout) = each(
    ("D2,G2,D3,G#3,B3,D#4", "--tuning D2,A2,D3,G3,B3,E4 --only 6", only_the_sixth),
    ("E2,A#2,D3,F#3,B3,E4", "--only 1,6,2", only_three),
    ("E2,A2,D3,G3,B3,E4", "--only 3,1,2,6,5,4", all_six),
  )
  usual = "{to_standard} --min-tension 60 --max-tension 120 --simulate {start}"
  with_tool(() => {
    expect run_changed(usual, options) == CommandResult { stdout }
  })
}

const no_room_for_the_top = """
  string  note      Hz   cents    lb
  6       E2     92.49  +199.8  22.5  left alone
  5       A2    109.99    -0.2  19.5  left alone
  4       D3    146.81    -0.2  18.1  left alone
  3       G3    195.97    -0.2  16.6  left alone
  2       B3    246.91    -0.3  15.4  left alone
  1       E4    298.82  -169.9  13.3  WON'T SETTLE

  """

test "a listed string that the others leave no room for won't settle" with scenarios {
  guitar = "--min-tension 60 --max-tension 105.5 --simulate F#2,A2,D3,G3,B3,D4"
  with_tool(() => {
    expect run_command("{to_standard} {guitar} --only 1")
      == CommandResult { exit_code: 1, stdout: no_room_for_the_top }
  })
}

const two_restrung = """
  string  note      Hz   cents    lb  peak
  6       E2     87.27   +99.2  20.0     -  left alone
  5       A2     97.94  -201.0  15.5     -  left alone
  4       D3    146.76    -0.8  18.1     -  left alone
  3       G3    195.89    -0.9  16.5     -  left alone
  2       B3    246.84    -0.7  15.4   +30  in tune
  1       E4    329.51    -0.6  16.2   +30  in tune

  """

test "just the listed strings are stretched" with scenarios {
  with_tool(() => {
    expect run_from("F2,G2,D3,G3,B3,D#4", "--only 2,1 --stretch 30")
      == CommandResult { stdout: two_restrung }
  })
}

test "listing all six strings changes nothing" with scenarios {
  options = each("", "--stretch 50")
  with_tool(() => {
    expect run_from("F2,G2,D3,G#3,A3,D4", "{options} --only 3,1,2,6,5,4")
      == run_from("F2,G2,D3,G#3,A3,D4", options)
  })
}

const two_unfinished = """
  string  note      Hz   cents    lb
  6       E2     82.41     0.0  17.9  left alone
  5       A2    110.00     0.0  19.5  left alone
  4       D3    138.59  -100.0  16.1  left alone
  3       G3    196.00     0.0  16.6  left alone
  2       B3    246.94     0.0  15.4  UNFINISHED
  1       E4    220.00  -700.0   7.2  UNFINISHED

  """

const one_peak = """
  string  note      Hz   cents    lb  peak
  6       E2     82.41     0.0  17.9     -  left alone
  5       A2    110.00     0.0  19.5     -  left alone
  4       D3    146.83     0.0  18.1     -  left alone
  3       G3    196.00     0.0  16.6     -  left alone
  2       B3    246.94     0.0  15.4     -  left alone
  1       E4    220.00  -700.0   7.2   +50  UNFINISHED

  """

test "unlisted strings are left alone after an early stop too, and have no peak" with scenarios {
  (start, options, stdout) = each(
    ("E2,A2,C#3,G3,B3,A3", "--only 1,2", two_unfinished),
    ("E2,A2,D3,G3,B3,A3", "--only 1 --stretch 50", one_peak),
  )
  with_tool(() => {
    expect run_from(start, options) == CommandResult { exit_code: 3, stdout, stderr: too_flat(1) }
  })
}

test "a string that's left alone still has to be listed as slack if it's that flat" with scenarios {
  with_tool(() => {
    stopped = run_from("D2,A2,D3,G3,B3,E3", "--only 6")
    expect stopped.exit_code == 3 and stopped.stderr == too_flat(1)

    ended = run_from("D2,A2,D3,G3,B3,E3", "--only 6 --slack 1")
    expect ended.exit_code == 0 and ended.stdout.count("left alone") == 5
  })
}

test "with --only, the whole tuning can be refused, but just a listed string's stretch"
    with scenarios {
  (options, message) = each(
    ("--max-tension 104.8 --only 2,4", "--stretch has no room for string 4"),
    ("--tuning E2,A2,D3,G3,B3,A4 --only 6", "this tuning would have 28.9 lb on string 1"),
  )
  with_tool(() => {
    ended = run_stretch(options)
    expect ended.exit_code == 2 and ended.stdout == "" and ended.stderr.contains(message)
  })
}

test "the README's examples of --only end in tune within 15 seconds" with scenarios {
  options = each(
    "--tuning D2,A2,D3,G3,B3,E4 --simulate E2,A2,D3,G3,B3,E4 --only 6",
    "--tuning E2,A2,D3,G3,B3,E4 --simulate E2,A2,D3,G3,B3,A3 --only 1 --slack 1 --stretch 50",
  )
  with_tool(() => {
    process = start_command("{electric} --min-tension 60 --max-tension 120 {options}")
    expect process.wait_for_exit(15s) == 0
    expect process.stdout().count("in tune") == 1 and process.stdout().count("left alone") == 5
  })
}

const never_let_down = """
  string  note      Hz   cents    lb  peak
  6       E2     73.42  -200.0  14.2     -  left alone
  5       A2     98.00  -200.0  15.5     -  left alone
  4       D3    146.83     0.0  18.1     -  left alone
  3       G3    196.00     0.0  16.6     -  left alone
  2       B3    246.94     0.0  15.4     -  left alone
  1       E4    349.23  +100.0  18.2   +10  WON'T SETTLE

  """

fn left_with(pounds: Str) -> Text {
  "tuner: the guitar is left with {pounds} lb on the neck, below its safe minimum of 100 lb\n"
}

test "a restring says if it leaves the neck under its minimum" with scenarios {
  with_tool(() => {
    expect run_from("D2,G2,D3,G3,B3,F4", "--only 1 --stretch 10", min_tension: 100)
      == CommandResult { exit_code: 1, stdout: never_let_down, stderr: left_with("97.9") }

    ended = run_from("D2,G2,D3,G3,B3,B3", "--only 1 --stretch 10 --tolerance 10", min_tension: 100)
    expect ended.exit_code == 1 and ended.stdout.ends_with("+10  WON'T SETTLE\n")
    expect ended.stderr == left_with("95.7")
  })
}

test "an option that's given twice is refused, and named" with scenarios {
  (start, options, named) = each(
    ("D2,A2,D3,G3,B3,D4", "--only 6 --only 1", "--only"),
    ("E2,A2,D3,G3,B3,E4", "--slack 6 --slack 1", "--slack"),
    ("E2,A2,D3,G3,B3,E4", "--max-tension 120", "--max-tension"),
    ("E2,A2,D3,G3,B3,E4", "--tolerance=5 --tolerance 2", "--tolerance"),
  )
  with_tool(() => {
    ended = run_from(start, options)
    expect ended.exit_code == 2 and ended.stdout == ""
    expect ended.stderr.contains("{named} was given twice")
  })
}
