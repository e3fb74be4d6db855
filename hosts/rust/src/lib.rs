//! A fictional household and its year, which starts just after a harvest.

use stet_harvest::*;

/// Has `cargo test` run README.md's example.
#[cfg(doctest)]
#[doc = include_str!("../../../README.md")]
struct Readme;

/// The week of the school fees' deadline.
pub const FEES_WEEK: usize = 1;
/// The weeks that the school waits for its money, before it forces a sale.
pub const SCHOOL_PATIENCE: usize = 24;
const SCHOOL: i64 = 1;
const FIRST_RAINS: i64 = 30;
const NEXT_HARVEST: i64 = 47;

pub fn household() -> Household {
    let millet = Plot {
        seed: 20,
        yield_per_kg: 40,
        weeks_to_ripen: 17,
        sown_per_day: 5,
        harvested_per_day: 50,
        weekly_weeds: 3,
        weed_loss: 2,
    };
    let lots = vec![Lot::with_defaults(1300)];
    let store = Store { fresh_loss: 20, loss_rise: 3, ..Store::with_defaults(lots) };
    let herd = Herd {
        breed: Breed { birth_grams: 2500, adult_grams: 25_000, weeks_per_kid: 14 },
        room: 12,
        goats: vec![Goat::with_defaults(25_000); 2],
    };

    use FoodFallback::*;
    Household {
        cash: 500,
        fields: vec![Field::with_defaults(millet); 2],
        food_fallbacks: vec![SpendCash, WorkForWages, AskKin, EatLess, SellGoats, Borrow, EatSeed],
        bill_fallbacks: vec![BillFallback::WorkForWages, BillFallback::Borrow],
        ..Household::with_defaults(store, herd)
    }
}

fn school_fees() -> Due {
    Due {
        label: SCHOOL,
        amount: 8000,
        weeks_to_deadline: 0,
        late_fee: 100,
        patience: Some(SCHOOL_PATIENCE as i64),
    }
}

/// The year as it's played: the family sells grain at its cheapest, to pay the fees.
pub fn year() -> Vec<Week> {
    (0..52).map(week).collect()
}

/// The same year, but the family pays the fees some other way.
pub fn year_paying_fees_by(choices: Vec<Choice>) -> Vec<Week> {
    let mut weeks = year();
    weeks[FEES_WEEK].choices = choices;
    weeks
}

/// The same year, but the family puts off the fees for as long as it can, and sells grain then.
pub fn year_putting_off_fees() -> Vec<Week> {
    let mut weeks = year_paying_fees_by(vec![]);
    for week in &mut weeks[FEES_WEEK..FEES_WEEK + SCHOOL_PATIENCE] {
        week.choices.push(Choice::PutOffDues(SCHOOL));
    }
    weeks[FEES_WEEK + SCHOOL_PATIENCE].choices.push(Choice::SellGrain(289));
    weeks
}

fn week(number: i64) -> Week {
    let is_fees_week = number == FEES_WEEK as i64;
    Week {
        family: Family { food: 20, workdays: 12, can_cut: 4, hunger_toll: 5000 },
        market: market(number),
        season: season(number),
        bill: if is_fees_week { 0 } else { 100 },
        dues: if is_fees_week { vec![school_fees()] } else { vec![] },
        rent: 0,
        kin_grain: 2,
        choices: match number {
            0 => vec![Choice::ReserveSeed(40), Choice::GiveGrain(50)],
            _ if is_fees_week => vec![Choice::SellGrain(400)],
            FIRST_RAINS => (0..2).map(|field| Choice::Sow { field, kg: 20 }).collect(),
            33 => vec![Choice::WorkForWages(10)],
            _ => vec![],
        },
    }
}

fn market(number: i64) -> Market {
    // Grain gets dearer until the new harvest comes in, and work is plentiful only in the rains.
    let sell = if number < NEXT_HARVEST { 20 + number * 2 / 3 } else { 20 };
    Market {
        grain: Prices { buy: sell + 5, sell },
        grain_on_sale: 200,
        goats: Prices { buy: 120, sell: 100 },
        goats_on_sale: 3,
        daily_wage: 90,
        work_on_offer: if (FIRST_RAINS..NEXT_HARVEST).contains(&number) { 10 } else { 2 },
        credit_limit: 10_000,
        weekly_interest: 400,
    }
}

fn season(number: i64) -> Season {
    let is_dry = (22..FIRST_RAINS).contains(&number);
    Season {
        store_loss: if (FIRST_RAINS..NEXT_HARVEST).contains(&number) { 30 } else { 0 },
        can_sow: (FIRST_RAINS..FIRST_RAINS + 3).contains(&number),
        // A tall crop shades out most of the weeds.
        weed_growth: if number < FIRST_RAINS + 10 { 10_000 } else { 3000 },
        crop_loss: if number >= NEXT_HARVEST { 200 } else { 0 },
        grazing: if is_dry { -200 } else { 350 },
    }
}
