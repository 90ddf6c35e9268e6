// The new credits as CSV, with a row for each visit that shares an order.
import csv
import ./earners { Earner }
import ./journeys { Journey }
import ./labels
import ./lookback { Lookback, credits_among }
import ./periods { Period }
import ./policies { Policy }

pub fn write<E>(all: [Journey], policy: Policy, period: Period, add: fn([u8]) fails E) {
  var sheet = csv.Writer.for_people(',', line_ending: :lf)
  sheet.write_row(["customer", "order", "visited", "channel", "campaign", "credit"])
  add(sheet.take_text())
  for journey in all {
    lookback = Lookback.of(journey, policy)
    for order in period.orders_of(journey) {
      for credit in credits_among(lookback, journey, order, policy) {
        visited = credit.visit.map(visit => "{visit.time}") else ""
        channel = credit.visit?.channel.name() else ""
        campaign = labels.plain(Earner.of_credit(credit))
        sheet.write_row([journey.customer, order.id, visited, channel, campaign, "{credit.amount}"])
      }

      add(sheet.take_text())
    }
  }
}
