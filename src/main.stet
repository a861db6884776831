// The command: it reads the arguments and the level, prints, and chooses the exit code.
import cli
import io
import random
import system
import ./dealer
import ./estimates
import ./fillings { Fillings }
import ./levels { Level }
import ./moves { is_earliest }
import ./odds
import ./pickers { Picker }
import ./plans { Keeping, Plan }
import ./puts { Put }
import ./report
import ./rules { Board, fills, fixed_tiles_line_up, is_quiet, lists_fillings }
import ./sweep

// All output goes through `print`, and only the commands and the help call that.
claim never uses Stdout except [print, cli.read, cli.report]

claim never uses Stdout except [
  print_count,
  print_odds,
  print_estimate,
  print_boards,
  print_help,
  cli.read,
  cli.report,
]

// Only these steps sweep a level, warn of slow attempts or deal a board.
claim never uses plan_sweep except [print_count, print_odds, choose_source]
claim never uses warn_of_slow_attempts except [choose_source]
claim never uses dealer.deal except [print_boards]

// The library is never asked to print the help, since it wouldn't report its loss as `print` does.
claim before cli.read<Options>(_, _, _, _, prints_help) { not prints_help }
claim before cli.report(e) { e.reason is not :help }

// Counts and deals the ways to fill a tile-matching level with no three of one color in a line.
// LEVEL is a file, or - for standard input. It has a line such as "colors RGB", and then the rows,
// with . for an open cell, # for a hole and a color's letter for a fixed tile.
data Options {
  memory: Positive = 4000,  // refuse a level that needs more megabytes than this
  command: Command,
}

type Positive = Int where it >= 1

type Command =
  | count(level: cli.FileOrDash)              // print how many fillings have no line
  | odds(level: cli.FileOrDash, OddsOptions)  // print each cell's color odds among those fillings
  | deal(level: cli.FileOrDash, DealOptions)  // print random fillings that have a legal move

data OddsOptions {
  exact: Bool,          // print numbers of fillings, and not percentages
  wide: Bool,           // estimate the odds from a sample, for a level of any width
  samples: Positive?,   // with --wide, how many fillings to sample (10,000 by default)
  attempts: Positive?,  // with --wide, how many tries to allow each filling (1,000,000 by default)
  seed: u64?,           // with --wide, draw the same sample as another run with this seed
}
  where not (wide and exact), "--wide only estimates, so it can't be used with --exact",
    wide or samples is none, "--samples needs --wide",
    wide or attempts is none, "--attempts needs --wide",
    wide or seed is none, "--seed needs --wide"

data DealOptions {
  boards: Positive = 1,  // how many boards to deal
  wide: Bool,            // deal a level of any width, without counting its fillings
  attempts: Positive?,   // how many tries to allow each board (1,000, or 1,000,000 with --wide)
  seed: u64?,            // deal the same boards as another run with this seed
  show_move: Bool,       // print a legal move below each board
  puts: List<Put>,       // start every board with this color in this cell, counting from 1
}

const default_samples = 10_000
const counted_attempts = 1000
const wide_attempts = 1_000_000  // Most wide tries fail, by having a line.

fn DealOptions.max_attempts(self) -> Positive {
  @attempts else if @wide { wide_attempts } else { counted_attempts }
}

DealOptions is cli.Cli { boards as "-n --boards N", puts as "--put ROW,COLUMN,COLOR" }
Options is cli.Cli { memory as "--memory MB", command as "COMMAND" }

table Exit    | code: u8 {
  gave_up     | 1
  bad_input   | 2
  no_filling  | 3
  output_lost | 4
}

// Why a run stopped early, and what to tell the user.
data Failure { exit: Exit, message: Text }

fn read_level(file: cli.FileOrDash) -> Level {
  claim if succeeds { last levels.parse returned level and result == level }

  bytes = io.reader_or_stdin(file.path()).read_all() catch e {
    fail Failure { exit: :bad_input, message: "{e}" }
  }

  levels.parse(bytes.utf8_lossy()) catch e {
    fail Failure { exit: :bad_input, message: "line {e.line_number}: {e.problem.message}" }
  }
}

// `advice` goes on the end of a refusal.
fn plan_sweep(level: Level, keeping: Keeping, max_megabytes: Int, advice: Str = "") -> Plan {
  plans.choose(level, keeping, max_megabytes) catch e {
    message = match e {
      :too_wide => "this level is too wide to sweep in either direction"
      :needs_megabytes(needed) =>
        "this level needs about {needed} MB, and --memory allows {max_megabytes}"
    }

    fail Failure { exit: :bad_input, message: message + advice }
  }
}

fn print(text: Str) {
  claim if succeeds { io.printed() == text.bytes }

  io.with_stdout(add => add(text)) catch e {
    fail Failure { exit: :output_lost, message: "the output is incomplete: {e.text()}" }
  }
}

spec fn has_no_filling(level: Level) -> Bool {
  every board: Board { not (fills(board, level) and is_quiet(board)) }
}

const every_way_has_a_line = "every way to fill this level has a ready-made line"

// This needs no sweep, so it comes before any refusal for size.
fn refuse_fixed_line(level: Level) {
  claim fails == fixed_tiles_line_up(level)
  claim if fails {
    fails Failure { exit: :no_filling, .. } and has_no_filling(level)
  }

  if rules.has_fixed_line(level) {
    fail Failure { exit: :no_filling, message: "this level's fixed tiles already make a line" }
  }
}

fn print_count(level: Level, max_megabytes: Int) {
  claim before print(text) {
    last plan_sweep returned plan
      and lists_fillings(plan.boards(), level)
      and text == decimal(plan.boards().size) + "\n"
  }

  claim if succeeds { print.calls.size == 1 and print never failed }

  plan = plan_sweep(level, :latest_row, max_megabytes)
  print("{sweep.count(plan.level)}\n")
}

fn print_odds(level: Level, options: OddsOptions, max_megabytes: Int) {
  claim before report.odds_text(drawn, found, is_exact) {
    drawn == level
      and is_exact == options.exact
      and last plan_sweep returned plan
      and lists_fillings(plan.boards(), level)
      and odds.are_exact(found, plan)
  }

  claim before print(text) { last report.odds_text returned written and text == written }
  claim if succeeds { print.calls.size == 1 and print never failed }
  claim if fails Failure { exit: :no_filling, .. } { has_no_filling(level) }

  // A line of fixed tiles is reported as that, whatever the level's size.
  claim if fixed_tiles_line_up(level) {
    fails Failure { exit: :no_filling, .. } and print never called
  }

  refuse_fixed_line(level)
  advice = ". Try --wide, which may be able to estimate its odds"
  found = odds.of(plan_sweep(level, :every_row_and_tally, max_megabytes, advice))
  if found.fillings.is_zero() {
    fail Failure { exit: :no_filling, message: every_way_has_a_line }
  }

  print(report.odds_text(level, found, options.exact))
}

fn print_estimate(level: Level, options: OddsOptions) {
  claim before estimates.of(sampled, samples, attempts, _) {
    sampled == level
      and samples == (options.samples else 10_000)
      and attempts == (options.attempts else 1_000_000)
  }

  claim before report.estimate_text(drawn, estimate) {
    drawn == level and last estimates.of returned found and estimate == found
  }

  claim before print(text) {
    last report.estimate_text returned written and text == written
  }

  claim if succeeds { print.calls.size == 1 and print never failed }
  claim (fails Failure { exit: :no_filling, .. }) == fixed_tiles_line_up(level)
  claim (fails Failure { exit: :gave_up, .. }) == estimates.of failed _

  refuse_fixed_line(level)
  samples = options.samples else default_samples
  attempts = options.attempts else wide_attempts
  var rng = random.new(options.seed else fresh_seed())
  estimate = estimates.of(level, samples, attempts, edit rng) catch e {
    message = "no filling turned up in {attempts.with_noun("attempt", "attempts")}, "
      + "with {e.sampled} of {samples} sampled. More --attempts may still find one"
    fail Failure { exit: :gave_up, message }
  }

  print(report.estimate_text(level, estimate))
}

// Deals in three steps, each with its own claims. The claims here join the steps together.
fn print_deals(level: Level, options: DealOptions, max_megabytes: Int) {
  // Each step runs once, on what was asked for and on what the steps before it returned.
  claim before apply_puts(drawn, wanted) {
    apply_puts never called and drawn == level and wanted == options.puts
  }

  claim before choose_source(given, asked, _) {
    choose_source never called
      and asked == options
      and last apply_puts returned pinned
      and given == pinned
  }

  claim before print_boards(drawn, given, chosen, asked) {
    print_boards never called
      and drawn == level
      and asked == options
      and (last apply_puts returned pinned and given == pinned)
      and (last choose_source returned source and chosen == source)
  }

  // It succeeds if it gets through all three, and otherwise fails as one of them did.
  claim succeeds == print_boards returned _
  claim every failure: Failure {
    (fails failure)
      == (apply_puts failed failure or choose_source failed failure or print_boards failed failure)
  }

  // Running out of attempts is never reported as there being no board.
  claim if fails Failure { exit: :no_filling, .. } {
    every board: Board {
      not (fills(board, level) and puts.has_puts(board, level, options.puts) and is_quiet(board))
    }
  }

  pinned = apply_puts(level, options.puts)
  source = choose_source(pinned, options, max_megabytes)
  print_boards(level, pinned, source, options)
}

// Returns the level with the put tiles fixed, which is the one that boards are drawn from.
fn apply_puts(level: Level, wanted: [Put]) -> Level {
  claim if succeeds { puts.pins(result, level, wanted) }
  claim if succeeds and wanted.is_empty() { result == level }

  // It refuses a mistake in the puts, and then a line of fixed and put tiles, and nothing else.
  claim before pin_puts(drawn, given) { drawn == level and given == wanted }
  claim if not puts.are_allowed(level, wanted) {
    fails Failure { exit: :bad_input, .. }
  } else {
    last pin_puts returned pinned
      and if fixed_tiles_line_up(pinned) {
        fails Failure { exit: :no_filling, .. }
      } else {
        succeeds and result == pinned
      }
  }

  pinned = pin_puts(level, wanted)
  if rules.has_fixed_line(pinned) {
    refuse_fixed_line(level)  // The puts are blamed only if the level has no line without them.
    fail nothing_to_deal(wanted)
  }

  pinned
}

fn pin_puts(level: Level, wanted: [Put]) -> Level {
  claim succeeds == puts.are_allowed(level, wanted)
  claim if succeeds {
    puts.are_pinned(result.rows, level, wanted) and puts.pins(result, level, wanted)
  } else {
    fails Failure { exit: :bad_input, .. }
  }

  puts.pin(level, wanted) catch e {
    fail Failure { exit: :bad_input, message: "--put {e.put}: {e.problem.message}" }
  }
}

// The message mentions any puts, since the level may have fillings without them.
fn nothing_to_deal(wanted: [Put]) -> Failure {
  condition = if wanted.is_empty() { "" } else { "with the --put tiles in place, " }
  Failure { exit: :no_filling, message: "{condition}{every_way_has_a_line}" }
}

// Prepares to draw the fillings of `pinned`. Without --wide, that means counting them.
fn choose_source(pinned: Level, options: DealOptions, max_megabytes: Int) -> dealer.Source {
  claim if succeeds {
    dealer.serves(result, pinned) and (result is :wide(_)) == options.wide
  } else {
    fails Failure { exit: :bad_input | :no_filling, .. }
  }

  // With --wide it refuses no level.
  claim if options.wide { succeeds and plan_sweep never called }

  // It has warned once if the attempts will be slow, and otherwise not at all.
  claim if succeeds {
    warn_of_slow_attempts.calls.size
      == Int(last plan_sweep returned plan and plan.is_slow_to_deal())
  }

  if options.wide { return :wide(Picker(pinned)) }

  advice = ". Try --wide, which may be able to deal it without a count"
  plan = plan_sweep(pinned, :every_row, max_megabytes, advice)
  if plan.is_slow_to_deal() { warn_of_slow_attempts() }
  fillings = Fillings(plan)
  if fillings.count().is_zero() { fail nothing_to_deal(options.puts) }
  :numbered(fillings)
}

fn warn_of_slow_attempts() {
  io.print_error(
    "quiet-boards: each attempt at this level may be slow. Try --wide, which may be much quicker"
  )
}

// The boards are drawn from `pinned`, so they have the put tiles. Their moves are those of the
// level as it was drawn, so they may swap a put tile.
fn print_boards(level: Level, pinned: Level, source: dealer.Source, options: DealOptions) {
  proved require puts.pins(pinned, level, options.puts) and dealer.serves(source, pinned)
  claim before dealer.deal(played, drawn, chosen, attempts, _) {
    played == level
      and drawn == pinned
      and chosen == source
      and attempts == (options.attempts else if options.wide { 1_000_000 } else { 1000 })
  }

  // It prints each board that it deals, once, and nothing else.
  claim before print(text) {
    dealer.deal.calls.size == print.calls.size + 1
      and last dealer.deal returned some(deal)
      and dealer.is_playable(level, deal)
      and puts.has_puts(deal.board, level, options.puts)
      and is_earliest(level, deal.board, deal.move)
      and text
        == (if print.calls.size == 0 { "" } else { "\n" })
          + report.shown(level, deal, options.show_move)
  }

  // It prints as many as were asked for, unless the attempts run out or the output is lost.
  claim if succeeds {
    print.calls.size == options.boards and print never failed
  } else {
    fails Failure { exit: :gave_up | :output_lost, .. }
  }

  claim (fails Failure { exit: :gave_up, .. }) == dealer.deal returned none

  var rng = random.new(options.seed else fresh_seed())
  for dealt in 0..options.boards {
    invariant print.calls.size == dealt and dealer.deal.calls.size == dealt

    deal = dealer.deal(level, pinned, source, options.max_attempts(), edit rng)
      else fail gave_up(dealt, options)
    separator = if dealt == 0 { "" } else { "\n" }
    print("{separator}{report.deal_text(level, deal, options.show_move)}")
  }
}

fn gave_up(dealt: Int, options: DealOptions) -> Failure {
  message =
    "no playable board turned up in {options.max_attempts().with_noun("attempt", "attempts")}, "
      + "with {dealt} of {options.boards} dealt. More --attempts may still find one"
  Failure { exit: :gave_up, message }
}

// Tells the user the seed, so that they can repeat the run.
fn fresh_seed() -> u64 {
  seed = Random.bytes(8).load_le64(0)
  io.print_error("quiet-boards: dealing with --seed {seed}")
  seed
}

fn run(options: Options) {
  // It gives the one answer that was asked for, about the level that it read.
  claim before print_count(level, _) {
    options.command is :count(_) and last read_level returned drawn and level == drawn
  }

  claim before print_odds(level, given, _) {
    options.command is :odds(_, asked)
      and given == asked
      and not asked.wide
      and last read_level returned drawn
      and level == drawn
  }

  claim before print_estimate(level, given) {
    options.command is :odds(_, asked)
      and given == asked
      and asked.wide
      and last read_level returned drawn
      and level == drawn
  }

  claim before print_deals(level, given, _) {
    options.command is :deal(_, asked)
      and given == asked
      and last read_level returned drawn
      and level == drawn
  }

  claim if succeeds {
    print_count.calls.size
          + print_odds.calls.size
          + print_estimate.calls.size
          + print_deals.calls.size
        == 1
      and print_count never failed
      and print_odds never failed
      and print_estimate never failed
      and print_deals never failed
  }

  match options.command {
    :count(file) => print_count(read_level(file), options.memory)
    :odds(file, odds_options) if odds_options.wide => print_estimate(read_level(file), odds_options)
    :odds(file, odds_options) => print_odds(read_level(file), odds_options, options.memory)
    :deal(file, deal_options) => print_deals(read_level(file), deal_options, options.memory)
  }
}

fn print_help(lines: [LogLine]) { print(lines.map(line => "{line.unquoted()}\n").join("")) }

fn report_failure(failure: Failure) -> u8 {
  io.report(failure.exit.code, "quiet-boards: {system.unquoted_line(failure.message)}")
}

fn main() -> u8 {
  options = cli.read<Options>("quiet-boards", prints_help: false) catch e {
    if e.reason is not :help { return cli.report(e) }
    print_help(e.help) catch failure { return report_failure(failure) }
    return 0
  }

  run(options) catch failure { return report_failure(failure) }
  0
}
