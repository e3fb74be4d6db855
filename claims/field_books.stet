// The books of the grain that's in the fields. Only claims use these terms.

import ../harvest { Outcome }
import ../farm/field { CropLoss, Field }
import ../farm/household { Household }
import ../farm/report { Report }
import ../farm/units { Count }
import ../farm/week { Choice, Week }

// The kilograms that a week has put into one field, and taken from it.
pub spec data FieldBook { sown: Int, reaped: Int, sowing_days: Int, harvesting_days: Int }

// Sowing or harvesting for part of a day takes the whole day.
pub spec fn book_for(field: Field, sown: Int, reaped: Int) -> FieldBook {
  FieldBook {
    sown,
    reaped,
    sowing_days: sown.ceil_div(field.plot.sown_per_day),
    harvesting_days: reaped.ceil_div(field.plot.harvested_per_day),
  }
}

pub spec fn add_up_to(books: [FieldBook], report: Report) -> Bool {
  report.grain.sown == books.sum(book => book.sown)
    and report.grain.harvested == books.sum(book => book.reaped)
    and report.days.sowing == books.sum(book => book.sowing_days)
    and report.days.harvesting == books.sum(book => book.harvesting_days)
}

// The seed that the choices put into one field. `done` has an entry for each choice made so far.
pub spec fn sown_in(index: Int, choices: [Choice], done: [Count]) -> Int {
  kg = done.last() else return 0
  earlier = sown_in(index, choices, done[..done.size - 1])
  if choices.get(done.size - 1) is some(:sow(field, _)) and field == index {
    earlier + kg
  } else {
    earlier
  }
}

// A field's book for a whole week. Whatever has left the field, and wasn't lost, counts as reaped.
spec fn closing_book(start: Field, sown: Int, loss: CropLoss, end: Field) -> FieldBook {
  grown = start.standing() + sown * start.plot.yield_per_kg
  book_for(start, sown, grown - loss.to_weeds - loss.to_weather - end.standing())
}

// Each field's book for the week, worked out from what the caller can see. There are none unless
// the outcome has a field and a loss for each field that the household began with.
pub spec fn field_books(start: Household, week: Week, outcome: Outcome) -> [FieldBook] {
  fields = outcome.household.fields
  losses = outcome.report.crop_losses
  if fields.size != start.fields.size or losses.size != fields.size { return [] }

  range_list(0, fields.size).map(
    at => closing_book(
      start.fields[at],
      sown_in(at, week.choices, outcome.done),
      losses[at],
      fields[at],
    )
  )
}

// What has been done to a field since the start of the week, before its crop grows.
pub spec fn book_since(start: Field, now: Field) -> FieldBook {
  book_for(start, now.sown() - start.sown(), start.ripe() - now.ripe())
}

pub spec fn books_since(start: [Field], now: [Field]) -> [FieldBook] {
  claim result.size == min(start.size, now.size)
  claim every at, book in result { book == book_since(start[at], now[at]) }

  range_list(0, min(start.size, now.size)).map(at => book_since(start[at], now[at]))
}

// The field has only been sown, weeded and harvested since `start`.
pub spec fn is_worked_from(start: Field, now: Field) -> Bool {
  book = book_since(start, now)
  now.plot == start.plot
    and (start.stage is not :growing(_) or (now.stage is :growing(_) and book.sown == 0))
    and now.standing() == start.standing() + book.sown * start.plot.yield_per_kg - book.reaped
    and book.reaped >= 0
    // Only the last day on a crop can be a short one.
    and (now.ripe() == 0 or book.reaped == book.harvesting_days * start.plot.harvested_per_day)
}

pub spec fn fields_balance(start: [Field], now: [Field], report: Report) -> Bool {
  opaque
  now.size == start.size
    and (every at in 0..start.size { is_worked_from(start[at], now[at]) })
    and add_up_to(books_since(start, now), report)
}

// Work on one field leaves the books of the others alone.
pub proof fn one_book_changes(start: [Field], before: [Field], after: [Field], index: Int) {
  claim if 0 <= index < start.size
      and before.size == start.size
      and after.size == start.size
      and after == before.with_item_at(index, after[index]) {
    books_since(start, after)
      == books_since(start, before).with_item_at(index, book_since(start[index], after[index]))
  }
}

pub spec fn ripe_in(fields: [Field]) -> Int {
  opaque
  fields.sum(field => field.ripe())
}

// Once no field has a ripe crop, all that was ripe has been reaped.
pub proof fn all_reaped(start: [Field], now: [Field]) {
  claim if now.size == start.size and now.all(field => field.ripe() == 0) {
    books_since(start, now).sum(book => book.reaped) == ripe_in(start)
  }
}

// The books of the `worked` fields still stand once their crops have grown.
pub proof fn growth_keeps_books(start: Household, week: Week, worked: [Field], outcome: Outcome) {
  spec fields = outcome.household.fields
  spec losses = outcome.report.crop_losses
  spec books = field_books(start, week, outcome)

  require fields_balance(start.fields, worked, outcome.report)
  require fields.size == worked.size and losses.size == worked.size
  require every at, field in worked {
    field.sown() == start.fields[at].sown() + sown_in(at, week.choices, outcome.done)
  }

  require every at, field in fields { field.has_grown_from(worked[at], losses[at]) }

  claim books.size == start.fields.size and add_up_to(books, outcome.report)
  claim every at, field in start.fields { 0 <= books[at].reaped <= field.ripe() }

  prove books == books_since(start.fields, worked)
}
