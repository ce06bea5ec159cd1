// These tests run the real main on a simulated machine.
import server/scenarios { CommandResult, run_command, write_file }

const readme: Str = embed "../README.md"
const small: Str = embed "../examples/small.json"
const family: Str = embed "../examples/family.json"
const family_plan: Str = embed "../examples/family.txt"
const dong: Str = embed "../examples/dong.json"
const dong_plan: Str = embed "../examples/dong.txt"
const cases = embed "cases/"

fn with_tool(scene: fn()) {
  scenarios.run(main, autostart: false, files: [("family.json", family)], scene)
}

test "the README shows the whole of its first budget, and all that's printed" with scenarios {
  with_tool(() => {
    plan = run_command("", input: small).stdout
    expect readme.contains("```json\n{small}```") and readme.contains("```text\n{plan}```")
  })
}

test "the family example is planned from a file or from standard input" with scenarios {
  with_tool(() => {
    expect run_command("family.json") == CommandResult { stdout: family_plan }
    expect run_command("", input: family) == CommandResult { stdout: family_plan }
  })
}

// The figures were checked by hand. At 25,000 to the dollar, 5,000,000 dong cost 200.00.
test "wages in dollars are sent to households in dong and in dinars" with scenarios {
  with_tool(() => {
    expect run_command("", input: dong) == CommandResult { stdout: dong_plan }
  })
}

fn case_file(name: Str) -> Text {
  (_, contents) = cases.first_where(file => file.0 == name) else panic("no case has {name}")
  contents.utf8_lossy()
}

// The command prints cases/NAME.txt for the budget in cases/NAME.json.
fn expect_case(name: Str, options: Str = "") {
  with_tool(() => {
    expect run_command(options, input: case_file("{name}.json"))
      == CommandResult { stdout: case_file("{name}.txt") }
  })
}

test "a lean payday is covered by the one before it, in any order in the file" with scenarios {
  with_tool(() => {
    write_file("budget.json", case_file("lean_payday.json"))
    expect run_command("budget.json") == CommandResult { stdout: case_file("lean_payday.txt") }
  })
}

test "wages in dinars are sent and charged to three decimals" with scenarios {
  expect_case("wages_in_dinars")
}

test "a bill that no payday can reach is offered the first date that one can" with scenarios {
  expect_case("too_soon")
}

test "of tied bills, the command funds the first listed of those due soonest" with scenarios {
  expect_case("tie_between_bills")
}

test "a small part rides with a bill before a lower rank gets anything" with scenarios {
  expect_case("rides_free")
}

test "a bill leaves early to carry small parts, which share evenly" with scenarios {
  expect_case("rent_goes_early")
}

test "a need has a transfer of its own only for its small-part limit" with scenarios {
  expect_case(each("one_cent_short_of_a_transfer", "just_enough_for_a_transfer"))
}

test "what she still holds goes to a short need, in a lower rank's transfer" with scenarios {
  expect_case(each("held_for_medicine", "held_for_food"))
}

test "held money goes to needs by rank, and before rounding" with scenarios {
  expect_case("held_by_rank")
}

test "held money gives the needs of a rank the same fraction" with scenarios {
  expect_case("held_within_a_rank")
}

test "held money stays with her if it's a crumb" with scenarios { expect_case("held_crumb") }

test "a remainder that's worth less than the fee waits for a transfer to join" with scenarios {
  expect_case("remainder_joins")
}

test "with no transfer to join, a small remainder has no offer, but a small request has"
    with scenarios {
  expect_case("remainder_has_no_ride")
}

test "a remainder that's worth the fee is offered a transfer of its own" with scenarios {
  expect_case("remainder_worth_the_fee")
}

test "an offer is added to its own household's transfer" with scenarios {
  expect_case("two_households")
}

test "a need gets 1.00 or nothing, and is then offered a later date" with scenarios {
  expect_case("no_crumbs")
}

test "money goes early to save a fee only within its days_early" with scenarios {
  expect_case("days_early")
}

test "with no flat fee to save, money doesn't go early to save a cent" with scenarios {
  expect_case("no_flat_fee")
}

test "each month's rent goes in its own month, and is named with its date" with scenarios {
  expect_case("monthly_rent")
}

test "a repeat with no payday in its days goes on the last that's in time" with scenarios {
  expect_case("weekly_groceries")
}

test "days_early holds though its fee leaves a bill unmet, or shares smaller" with scenarios {
  expect_case(each("repeat_is_unmet", "repeats_share"))
}

test "a repeat of a need is offered only a date before the next is due" with scenarios {
  expect_case("repeat_lapses")
}

test "a transfer is rounded up once, and its line ends with the extra" with scenarios {
  expect_case(each("round_power", "round_once", "round_dong"))
}

test "the extra from rounding isn't taken off a later transfer" with scenarios {
  expect_case("round_each_month")
}

test "the percent fee is reckoned from the round sum" with scenarios {
  expect_case("round_percent_fee")
}

test "an offer isn't rounded, and comes from what the rounding leaves" with scenarios {
  expect_case("round_before_offers")
}

test "a transfer that she can't afford to round up says so" with scenarios {
  expect_case("not_rounded_up")
}

test "if she can round only one transfer, it's the first household's" with scenarios {
  expect_case("round_only_one")
}

test "a round_to of zero, or with too many decimals, is a mistake in the budget" with scenarios {
  with_tool(() => {
    outcome =
      run_command("", input: case_file(each("round_to_zero.json", "round_to_half_a_dong.json")))
    expect outcome.exit_code == 1 and outcome.stdout == "" and outcome.stderr.contains("round_to")
  })
}

test "an until before the due date is a mistake in the budget" with scenarios {
  with_tool(() => {
    expect run_command("", input: case_file("until_before_due.json")) == CommandResult {
      exit_code: 1,
      stderr: "sendhome: the request \"Rent\" has an \"until\" that is before it's due\n",
    }
  })
}

test "a payday that's listed twice is a mistake in the budget" with scenarios {
  with_tool(() => {
    outcome = run_command("", input: case_file("payday_twice.json"))
    expect outcome.exit_code == 1 and outcome.stdout == "" and outcome.stderr.contains("2027-01-15")
  })
}

test "wages that don't yet cover her own costs are a mistake in the budget" with scenarios {
  with_tool(() => {
    outcome = run_command("", input: case_file("cannot_live.json"))
    expect outcome.exit_code == 1 and outcome.stdout == "" and outcome.stderr.contains("2027-01-29")
  })
}

test "two different wages on one date are added up" with scenarios { expect_case("two_wages") }

test "a bad budget exits with 1, and a bad command line with 2" with scenarios {
  with_tool(() => {
    expect run_command("", input: family.replace("1100", "2000")) == CommandResult {
      exit_code: 1,
      stderr: "sendhome: on 2027-01-29, your pay so far is 100.00 USD short of what you keep for yourself\n",
    }

    expect run_command("nope")
      == CommandResult { exit_code: 2, stderr: "sendhome: \"nope\": no such file or folder\n" }
    expect run_command("family.json --width 0").exit_code == 2
  })
}

test "the command warns of a search that's cut short" with scenarios {
  with_tool(() => {
    expect run_command("family.json --width 1").stdout.ends_with("\n{cut_short_note}\n")
  })
}

test "a narrow search prints its whole plan, and then the warning" with scenarios {
  expect_case("cut_short", options: "--width 1")
}

fn report_for(source: [u8]) -> Text {
  report.text(planner.make_plan(budget_file.read(source)).plan)
}

test "a request that no payday can reach says so" {
  expect report_for(family.replace("2027-01-20", "2027-01-16"))
    .contains("Medicine, 6,000.00 PHP by 2027-01-16: UNMET, no payday is soon enough\n")
}

test "a name can't forge a line of the plan" {
  expect not report_for(family.replace(each("Roof", "Rosa"), `x\nSend 900`)).contains("\nSend 900")
}

test "an offer that joins a transfer says which, and the name can't forge a line" {
  source = family
    .replace(`"flexible", "rank": 5`, `"bill", "rank": 5`)
    .replace(`60000, "due": "2027-02-20"`, `1000, "due": "2027-01-10"`)
    .replace("Medicine", `x\nSend 900`)
  expect report_for(source).contains(
    "1,000.00 PHP could arrive on 2027-01-17 (add 17.78 + 0.00 fee to the transfer for x\u{FFFD}Send 900 on 2027-01-15)"
  )
}

test "a damaged budget is planned or refused, and never panics" (position: u16, new_byte: u8?) {
  var source =
    each(Text(family), case_file("repeat_lapses.json"), case_file("round_once.json")).into_bytes()
  at = Int(position) % source.size
  if new_byte is some(byte) { source[at] = byte } else { source.truncate(at) }
  _ = report_for(source) catch budget_file.Invalid(_) { return }
}

test "the most extreme figures are planned, and never panic" {
  source = family
    .replace("56.25", each("0.0000000001", "56.25", "900000000"))
    .replace("1400", each("1100", "2500000000000"))
    .replace("60000", each("0.01", "9999999989000"))
    .replace("4.99", each("0", "4.99", "10000000000000"))
    .replace(`"percent_fee": 1`, each(`"percent_fee": 0`, `"percent_fee": 100`))
    .replace(each("2027-02-20", "2027-02-26"), "9999-12-31")
  expect report_for(source).contains("Income")
}

test "the most extreme round sums are planned, and never panic" {
  step = each("0.01", "100", "10000000000000")
  source = family
    .replace(`"days_to_arrive"`, "\"round_to\": {step}, \"days_to_arrive\"")
    .replace("56.25", each("0.0000000001", "56.25", "900000000"))
    .replace("1400", each("1100", "2500000000000"))
    .replace("60000", each("0.01", "9999999989000"))
    .replace(`"percent_fee": 1`, each(`"percent_fee": 0`, `"percent_fee": 100`))
  expect report_for(source).contains("Income")
}
