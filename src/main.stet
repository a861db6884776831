// The command: it reads the arguments and the level, prints, and chooses the exit code.
import cli
import io
import random
import system
import ./dealer
import ./estimates
import ./fillings { Fillings }
import ./levels { Level }
import ./moves { is_earliest }
import ./odds
import ./plans { Keeping, Plan }
import ./puts { Put }
import ./report
import ./rules { Board, fills, is_quiet, lists_fillings }
import ./shortlists { rules_out_a_color }
import ./sweep
import ./wide { fixed_tiles_line_up }

// All output goes through `print`, and only the commands and the help call that.
claim never uses Stdout except [print, cli.read, cli.report]

claim never uses Stdout except [
  print_count,
  print_odds,
  print_estimate,
  print_deals,
  print_help,
  cli.read,
  cli.report,
]

// The library is never asked to print the help, since it wouldn't report its loss as `print` does.
claim before cli.read<Options>(_, _, _, _, prints_help) { not prints_help }
claim before cli.report(e) { e.reason is not :help }

// Counts and deals the ways to fill a tile-matching level with no three of one color in a line.
// LEVEL is a file, or - for standard input. It has a line such as "colors RGB", and then the rows,
// with . for an open cell, # for a hole and a color's letter for a fixed tile.
data Options {
  memory: Positive = 4000,  // refuse a level that needs more megabytes than this
  command: Command,
}

type Positive = Int where it >= 1

type Command =
  | count(level: cli.FileOrDash)              // print how many fillings have no line
  | odds(level: cli.FileOrDash, OddsOptions)  // print each cell's color odds among those fillings
  | deal(level: cli.FileOrDash, DealOptions)  // print random fillings that have a legal move

data OddsOptions {
  exact: Bool,          // print numbers of fillings, and not percentages
  wide: Bool,           // estimate the odds from a sample, for a level of any width
  samples: Positive?,   // with --wide, how many fillings to sample (10,000 by default)
  attempts: Positive?,  // with --wide, how many tries to allow each filling (1,000,000 by default)
  seed: u64?,           // with --wide, draw the same sample as another run with this seed
}
  where not (wide and exact), "--wide only estimates, so it can't be used with --exact",
    wide or samples is none, "--samples needs --wide",
    wide or attempts is none, "--attempts needs --wide",
    wide or seed is none, "--seed needs --wide"

data DealOptions {
  boards: Positive = 1,  // how many boards to deal
  wide: Bool,            // deal a level of any width, without counting its fillings
  attempts: Positive?,   // how many tries to allow each board (1,000, or 1,000,000 with --wide)
  seed: u64?,            // deal the same boards as another run with this seed
  show_move: Bool,       // print a legal move below each board
  puts: List<Put>,       // start every board with this color in this cell, counting from 1
}

const default_samples = 10_000
const counted_attempts = 1000
const wide_attempts = 1_000_000  // Most wide tries fail, by having a line.

fn DealOptions.max_attempts(self) -> Positive {
  @attempts else if @wide { wide_attempts } else { counted_attempts }
}

DealOptions is cli.Cli { boards as "-n --boards N", puts as "--put ROW,COLUMN,COLOR" }
Options is cli.Cli { memory as "--memory MB", command as "COMMAND" }

table Exit    | code: u8 {
  gave_up     | 1
  bad_input   | 2
  no_filling  | 3
  output_lost | 4
}

// Why a run stopped early, and what to tell the user.
data Failure { exit: Exit, message: Text }

fn read_level(file: cli.FileOrDash) -> Level {
  claim if succeeds { last levels.parse returned level and result == level }

  bytes = io.reader_or_stdin(file.path()).read_all() catch e {
    fail Failure { exit: :bad_input, message: "{e}" }
  }

  levels.parse(bytes.utf8_lossy()) catch e {
    fail Failure { exit: :bad_input, message: "line {e.line_number}: {e.problem.message}" }
  }
}

fn pin_puts(level: Level, wanted: [Put]) -> Level {
  claim succeeds == puts.are_allowed(level, wanted)
  claim if succeeds {
    puts.are_pinned(result.rows, level, wanted) and puts.pins(result, level, wanted)
  } else {
    fails Failure { exit: :bad_input, .. }
  }

  puts.pin(level, wanted) catch e {
    fail Failure { exit: :bad_input, message: "--put {e.put}: {e.problem.message}" }
  }
}

// `advice` goes on the end of a refusal.
fn plan_sweep(level: Level, keeping: Keeping, max_megabytes: Int, advice: Str = "") -> Plan {
  plans.choose(level, keeping, max_megabytes) catch e {
    message = match e {
      :too_wide => "this level is too wide to sweep in either direction"
      :needs_megabytes(needed) =>
        "this level needs about {needed} MB, and --memory allows {max_megabytes}"
    }

    fail Failure { exit: :bad_input, message: message + advice }
  }
}

fn print(text: Str) {
  claim if succeeds { io.printed() == text.bytes }

  io.with_stdout(add => add(text)) catch e {
    fail Failure { exit: :output_lost, message: "the output is incomplete: {e.text()}" }
  }
}

spec fn has_no_filling(level: Level) -> Bool {
  every board: Board { not (fills(board, level) and is_quiet(board)) }
}

fn no_filling(has_puts: Bool = false) -> Failure {
  condition = if has_puts { "with the --put tiles in place, " } else { "" }
  message = "{condition}every way to fill this level has a ready-made line"
  Failure { exit: :no_filling, message }
}

// This needs no sweep, so it comes before any refusal for size. `pinned` is the level with any put
// tiles fixed, and they're blamed only if the level has no line without them.
fn refuse_fixed_line(level: Level, pinned: Level) {
  claim fails == fixed_tiles_line_up(pinned)
  claim if fails {
    fails Failure { exit: :no_filling, .. } and has_no_filling(pinned)
  }

  if not wide.has_fixed_line(pinned) { return }
  if not wide.has_fixed_line(level) { fail no_filling(has_puts: true) }
  fail Failure { exit: :no_filling, message: "this level's fixed tiles already make a line" }
}

fn gave_up(dealt: Int, options: DealOptions) -> Failure {
  message =
    "no playable board turned up in {options.max_attempts().with_noun("attempt", "attempts")}, "
      + "with {dealt} of {options.boards} dealt. More --attempts may still find one"
  Failure { exit: :gave_up, message }
}

fn print_count(level: Level, max_megabytes: Int) {
  claim before print(text) {
    last plan_sweep returned plan
      and lists_fillings(plan.boards(), level)
      and text == decimal(plan.boards().size) + "\n"
  }

  claim if succeeds { print.calls.size == 1 and print never failed }

  plan = plan_sweep(level, :latest_row, max_megabytes)
  print("{sweep.count(plan.level)}\n")
}

fn print_odds(level: Level, options: OddsOptions, max_megabytes: Int) {
  claim before report.odds_text(drawn, found, is_exact) {
    drawn == level
      and is_exact == options.exact
      and last plan_sweep returned plan
      and lists_fillings(plan.boards(), level)
      and odds.are_exact(found, plan)
  }

  claim before print(text) { last report.odds_text returned written and text == written }
  claim if succeeds { print.calls.size == 1 and print never failed }
  claim if fails Failure { exit: :no_filling, .. } { has_no_filling(level) }

  // A line of fixed tiles is reported as that, whatever the level's size.
  claim if fixed_tiles_line_up(level) {
    fails Failure { exit: :no_filling, .. } and print never called
  }

  refuse_fixed_line(level, pinned: level)
  advice = ". Try --wide, which may be able to estimate its odds"
  found = odds.of(plan_sweep(level, :every_row_and_tally, max_megabytes, advice))
  if found.fillings.is_zero() { fail no_filling() }
  print(report.odds_text(level, found, options.exact))
}

fn print_estimate(level: Level, options: OddsOptions) {
  claim before estimates.of(sampled, samples, attempts, _) {
    sampled == level
      and samples == (options.samples else 10_000)
      and attempts == (options.attempts else 1_000_000)
  }

  claim before report.estimate_text(drawn, estimate) {
    drawn == level and last estimates.of returned found and estimate == found
  }

  claim before print(text) {
    last report.estimate_text returned written and text == written
  }

  claim if succeeds { print.calls.size == 1 and print never failed }
  claim (fails Failure { exit: :no_filling, .. }) == fixed_tiles_line_up(level)
  claim (fails Failure { exit: :gave_up, .. }) == estimates.of failed _

  refuse_fixed_line(level, pinned: level)
  samples = options.samples else default_samples
  attempts = options.attempts else wide_attempts
  var rng = random.new(options.seed else fresh_seed())
  estimate = estimates.of(level, samples, attempts, edit rng) catch e {
    message = "no filling turned up in {attempts.with_noun("attempt", "attempts")}, "
      + "with {e.sampled} of {samples} sampled. More --attempts may still find one"
    fail Failure { exit: :gave_up, message }
  }

  print(report.estimate_text(level, estimate))
}

fn print_deals(level: Level, options: DealOptions, max_megabytes: Int) {
  // It prints each board that it deals, once, and nothing else.
  claim before print(text) {
    dealer.deal.calls.size == print.calls.size + 1
      and last dealer.deal returned some(deal)
      and dealer.is_playable(level, deal)
      and is_earliest(level, deal.board, deal.move)
      and text
        == (if print.calls.size == 0 { "" } else { "\n" })
          + report.shown(level, deal, options.show_move)
  }

  // Every board has the put tiles, and the draw leaves out no filling that has them. Its moves are
  // those of the level as it was drawn, so they may swap a put tile.
  claim before print(_) {
    last dealer.deal returned some(deal) and puts.has_puts(deal.board, level, options.puts)
  }

  claim before dealer.deal(played, pinned, _, _, _) {
    played == level and puts.pins(pinned, level, options.puts)
  }

  // A mistake in the puts is refused before anything is printed.
  claim before pin_puts(drawn, wanted) { drawn == level and wanted == options.puts }
  claim if not puts.are_allowed(level, options.puts) {
    fails Failure { exit: :bad_input, .. } and print never called
  }

  // Without puts, it deals from the level itself. It has shortlists only if a color is ruled out.
  claim before dealer.deal(_, pinned, source, _, _) {
    (if options.puts.is_empty() { pinned == level })
      and if source is :wide(some(_)) { rules_out_a_color(pinned) }
  }

  claim before dealer.deal(_, _, source, attempts, _) {
    (source is :wide(_)) == options.wide
      and attempts == (options.attempts else if options.wide { 1_000_000 } else { 1000 })
  }

  claim if succeeds { print.calls.size == options.boards and print never failed }

  // Running out of attempts is never reported as there being no board.
  claim if fails Failure { exit: :no_filling, .. } {
    every board: Board {
      not (fills(board, level) and puts.has_puts(board, level, options.puts) and is_quiet(board))
    }
  }

  claim (fails Failure { exit: :gave_up, .. }) == dealer.deal returned none

  // A line of fixed and put tiles is reported as that, whatever the level's size and the options.
  claim if last pin_puts returned pinned and fixed_tiles_line_up(pinned) {
    fails Failure { exit: :no_filling, .. } and print never called
  }

  // Before any attempt, it has said so once if they'll be slow, and otherwise not at all.
  claim before dealer.deal(_, _, _, _, _) {
    warn_of_slow_attempts.calls.size
      == Int(last plan_sweep returned plan and plan.is_slow_to_deal())
  }

  // With --wide it refuses no level for its size, and just those whose fixed and put tiles make a
  // line.
  claim if options.wide {
    plan_sweep never called
      and (fails Failure { exit: :no_filling, .. })
        == (last pin_puts returned pinned and fixed_tiles_line_up(pinned))
  }

  pinned = pin_puts(level, options.puts)
  refuse_fixed_line(level, pinned)
  source: dealer.Source = if options.wide {
    :wide(shortlists.of(pinned))
  } else {
    advice = ". Try --wide, which may be able to deal it without a count"
    plan = plan_sweep(pinned, :every_row, max_megabytes, advice)
    if plan.is_slow_to_deal() { warn_of_slow_attempts() }
    fillings = Fillings(plan)
    if fillings.count().is_zero() { fail no_filling(has_puts: not options.puts.is_empty()) }
    :numbered(fillings)
  }

  var rng = random.new(options.seed else fresh_seed())
  for dealt in 0..options.boards {
    invariant print.calls.size == dealt and dealer.deal.calls.size == dealt

    deal = dealer.deal(level, pinned, source, options.max_attempts(), edit rng)
      else fail gave_up(dealt, options)
    separator = if dealt == 0 { "" } else { "\n" }
    print("{separator}{report.deal_text(level, deal, options.show_move)}")
  }
}

fn warn_of_slow_attempts() {
  io.print_error(
    "quiet-boards: each attempt at this level may be slow. Try --wide, which may be much quicker"
  )
}

// Tells the user the seed, so that they can repeat the run.
fn fresh_seed() -> u64 {
  seed = Random.bytes(8).load_le64(0)
  io.print_error("quiet-boards: dealing with --seed {seed}")
  seed
}

fn run(options: Options) {
  // It gives the one answer that was asked for, about the level that it read.
  claim before print_count(level, _) {
    options.command is :count(_) and last read_level returned drawn and level == drawn
  }

  claim before print_odds(level, given, _) {
    options.command is :odds(_, asked)
      and given == asked
      and not asked.wide
      and last read_level returned drawn
      and level == drawn
  }

  claim before print_estimate(level, given) {
    options.command is :odds(_, asked)
      and given == asked
      and asked.wide
      and last read_level returned drawn
      and level == drawn
  }

  claim before print_deals(level, given, _) {
    options.command is :deal(_, asked)
      and given == asked
      and last read_level returned drawn
      and level == drawn
  }

  claim if succeeds {
    print_count.calls.size
          + print_odds.calls.size
          + print_estimate.calls.size
          + print_deals.calls.size
        == 1
      and print_count never failed
      and print_odds never failed
      and print_estimate never failed
      and print_deals never failed
  }

  match options.command {
    :count(file) => print_count(read_level(file), options.memory)
    :odds(file, odds_options) if odds_options.wide => print_estimate(read_level(file), odds_options)
    :odds(file, odds_options) => print_odds(read_level(file), odds_options, options.memory)
    :deal(file, deal_options) => print_deals(read_level(file), deal_options, options.memory)
  }
}

fn print_help(lines: [LogLine]) { print(lines.map(line => "{line.unquoted()}\n").join("")) }

fn report_failure(failure: Failure) -> u8 {
  io.report(failure.exit.code, "quiet-boards: {system.unquoted_line(failure.message)}")
}

fn main() -> u8 {
  options = cli.read<Options>("quiet-boards", prints_help: false) catch e {
    if e.reason is not :help { return cli.report(e) }
    print_help(e.help) catch failure { return report_failure(failure) }
    return 0
  }

  run(options) catch failure { return report_failure(failure) }
  0
}
