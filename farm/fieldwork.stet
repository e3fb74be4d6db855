// Gives the days that are still free to the fields, in the order that the household lists them.

import ../claims/deal_books { has_no_deals_since }
import ../claims/field_books { all_reaped, ripe_in }
import ../claims/turn_changes { keeps_meals, regains_nothing, respects_choices }
import ./turn { Turn }

pub fn harvest_fields(edit turn: Turn) {
  claim respects_choices(turn, old turn) and has_no_deals_since(old turn.report, turn.report)
  claim turn.report.days.idle == 0 or turn.home.fields.all(field => field.ripe() == 0)
  claim if turn.report.days.idle > 0 and turn.report.crop_losses.is_empty() {
    turn.report.grain.harvested == ripe_in(turn.opening.fields)
  } by {
    all_reaped(turn.opening.fields, turn.home.fields)
  }

  for index in 0..turn.home.fields.size {
    // While there are days left, no field is passed over.
    invariant turn.report.days.idle == 0
      or every at, field in turn.home.fields { at >= index or field.ripe() == 0 }

    _ = turn.harvest(index, turn.week.family.workdays)
  }
}

pub fn weed_fields(edit turn: Turn) {
  claim respects_choices(turn, old turn)
    and keeps_meals(turn, old turn)
    and regains_nothing(turn, old turn)
  claim has_no_deals_since(old turn.report, turn.report)
  claim turn.report.days.idle == 0 or turn.home.fields.all(field => field.weeds() == 0)
  claim every at, field in turn.home.fields { field.ripe() == (old turn).home.fields[at].ripe() }

  for index in 0..turn.home.fields.size { _ = turn.weed(index, turn.week.family.workdays) }
}
