//! Plays the fictional household through the library, as the game would.

use stet_harvest::*;
use until_the_next_harvest::{
    household, year, year_paying_fees_by, year_putting_off_fees, FEES_WEEK, SCHOOL_PATIENCE,
};

fn stored(home: &Household) -> i64 {
    home.store.lots.iter().map(|lot| lot.kg).sum()
}

fn years(count: usize) -> Vec<Week> {
    (0..count).flat_map(|_| year()).collect()
}

#[test]
fn the_books_that_rust_receives_balance_for_forty_years() {
    let mut home = household();
    for week in years(40) {
        let outcome = advance(&home, &week).unwrap();
        let Report { grain, days, .. } = outcome.report;
        let came_in = grain.harvested + grain.bought + grain.received;
        let went_out = grain.eaten + grain.sown + grain.sold + grain.given + grain.lost;
        assert_eq!(stored(&home) + came_in, stored(&outcome.household) + went_out);

        let worked = days.wages + days.sowing + days.weeding + days.harvesting;
        assert_eq!(worked + days.too_weak + days.idle, week.family.workdays);
        home = outcome.household;
    }
}

#[test]
fn selling_cheap_and_buying_dear_beats_the_moneylender() {
    let costs = later_costs(&household(), &year()).unwrap();
    let sale = &costs.iter().find(|later| later.week == FEES_WEEK).unwrap().effect;
    assert_eq!(sale.earned_from_grain / sale.grain_sold, 20);
    assert_eq!(sale.spent_on_grain / sale.grain_bought, 51);
    assert!(sale.interest < 0 && sale.cost < 0);

    let by_week = compare(&household(), &year(), &year_paying_fees_by(vec![])).unwrap();
    assert_eq!(by_week[FEES_WEEK - 1], Effect::with_defaults());
    assert_eq!(by_week[51], *sale);
}

#[test]
fn every_choice_of_forty_years_gets_a_cost() {
    let weeks = years(40);
    let choices: Vec<_> = weeks.iter().flat_map(|week| &week.choices).collect();
    let costs = later_costs(&household(), &weeks).unwrap();
    assert_eq!(costs.iter().map(|later| &later.choice).collect::<Vec<_>>(), choices);
}

#[test]
fn the_school_fees_cost_what_a_year_without_them_would_have_saved() {
    let mut free_school = year();
    let due = free_school[FEES_WEEK].dues.remove(0);
    let effect = compare(&household(), &year(), &free_school).unwrap().pop().unwrap();
    let costs = due_costs(&household(), &year()).unwrap();
    assert_eq!(costs, [DueCost { week: FEES_WEEK, position: 0, due, effect }]);
}

#[test]
fn fees_that_are_put_off_grow_until_the_family_sells_or_is_forced_to() {
    let (mut home, weeks) = (household(), year_putting_off_fees());
    let last = FEES_WEEK + SCHOOL_PATIENCE;
    for week in &weeks[..last] {
        let outcome = advance(&home, week).unwrap();
        assert_eq!((outcome.report.cash.dues_paid, outcome.report.grain.sold), (0, 0));
        home = outcome.household;
    }

    let outcome = advance(&home, &weeks[last]).unwrap();
    assert_eq!(outcome.report.dues, [DueLine { label: 1, fee: 100, paid: 10_400, left: 0 }]);
    assert_eq!(outcome.forced_sale, ForcedSale { grain: 0, goats: 0 });

    let helpless = Household { cash: 0, bill_fallbacks: vec![], ..home };
    let outcome = advance(&helpless, &year()[last]).unwrap();
    assert_eq!(outcome.forced_sale, ForcedSale { grain: 289, goats: 0 });
}
