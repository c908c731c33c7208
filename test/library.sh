#!/bin/sh
# Adds the library to a new project, and makes each call that README.md lists. It runs in an empty
# folder.
set -eu

project=$(cd "$(dirname "$0")/.." && pwd)

stet new . tool empty
stet add "$project/src" pilot/currency
cp -R "$project/example" src/

cat > src/main.stet <<'END'
import time { Date, TimeOfDay }
import pilot/currency
import pilot/currency/logbook { Logbook }
import pilot/currency/nights
import pilot/currency/practice
import pilot/currency/rulebook { Rulebook }
import pilot/currency/season
import pilot/currency/sheets
import pilot/currency/trip

const rules_file: Str = embed "example/rules.json"
const logbook_file: Str = embed "example/logbook.csv"
const darkness_file: Str = embed "example/darkness.csv"
const trip_file: Str = embed "example/trip.csv"

fn main() {
  today = Date { year: 2027, month: 5, day: 15 }
  book = Rulebook.parse(rules_file)
  log = Logbook.new(sheets.read_logbook(logbook_file, book), sheets.read_darkness(darkness_file))

  privilege = book.privileges()[2]
  if currency.of_privilege(log, book, privilege, today) is :current(last_day) {
    Console.print("{privilege}: {last_day}")
  }

  verdict = trip.review(log, book, sheets.read_trip(trip_file, book), today)
  Console.print("covered: {verdict.is_covered()}")

  plan = practice.to_keep(log, book.rules[3], today, none) else return
  outlook = nights.outlook(log.darkness, "Bettles", today, plan.choices[0][1], 10)
  if outlook.chances.last() is some(night) { Console.print("last night: {night.begins}") }

  if outlook.last_offers(log, today, plan.choices[0][1]).last() is some(offer) {
    Console.print("enough through: {offer.enough_through}")
  }

  small_hours = TimeOfDay { hour: 1, minute: 30, second: 0, ms: 0 }
  early = nights.outlook(log.darkness, "Bettles", today, plan.choices[0][1], 10, small_hours)
  if early.chances.first() is some(night) { Console.print("first night: {night.begins}") }

  through = Date { year: 2027, month: 9, day: 30 }
  request = season.Request { today, through, places: ["Bettles"], circuit: 10, privileges: [privilege] }
  summer = season.plan(log, book, request)
  if summer.lines.last() is some(line) { Console.print("last line: {line.date}") }
  Console.print("gaps: {summer.has_gaps()}")

  cautious = season.plan(log, book, season.Request { ..request, spare: 3 })
  if cautious.lines.last() is some(line) { Console.print("with spare days: {line.date}") }
}
END

stet run src/main.stet > out
diff - out <<'END'
wheels with passengers at night: 2027-07-03
covered: false
last night: 2027-05-26 01:47
enough through: 2027-08-24
first night: 2027-05-15 01:30
last line: 2027-08-24
gaps: false
with spare days: 2027-08-18
END
