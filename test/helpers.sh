# What the scripts in this folder share. It has no #! line, so it isn't run as a test.
set -e

awk_helpers=$(cat "$(dirname "$0")/helpers.awk")

# Writes budget.json, with wages in USD and households that get 56.25 PHP for each. The argument is
# awk code that calls `payday`, `household` and `request`.
write_budget() {
  awk "$awk_helpers
    BEGIN { $1; print_budget() }" > budget.json
}

# Plans budget.json into plan.txt, within this many seconds. The limit is on processor time, so a
# busy machine doesn't fail it.
plan_within() {
  (ulimit -t "$1" && "$PROGRAM" budget.json > plan.txt) || { echo "no plan within $1 s"; exit 1; }
}

# Runs these awk rules on standard input, and fails if any `check` in them does.
check_lines() {
  awk "$awk_helpers
    $1
    END { exit failed }"
}
