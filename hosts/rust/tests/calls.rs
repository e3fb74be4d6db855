//! Checks what crosses between Rust and the library: results, failures and rejected arguments.

use stet_harvest::*;

fn household(kg: i64) -> Household {
    let store = Store::with_defaults(vec![Lot::with_defaults(kg)]);
    let breed = Breed { birth_grams: 2000, adult_grams: 25_000, weeks_per_kid: 40 };
    Household::with_defaults(store, Herd::with_defaults(breed, 10))
}

fn week(grain: Prices, choices: Vec<Choice>) -> Week {
    let market = Market::with_defaults(grain, 100, CHEAP, 3, 70, 8);
    Week { choices, ..Week::with_defaults(Family::with_defaults(20, 10), market) }
}

const CHEAP: Prices = Prices { buy: 25, sell: 20 };

#[test]
fn a_week_returns_the_household_and_its_books() {
    let outcome = advance(&household(100), &week(CHEAP, vec![Choice::SellGrain(30)])).unwrap();
    assert_eq!(outcome.done, [30]);
    assert_eq!(outcome.report.grain.eaten, 20);
    assert_eq!(outcome.household.cash, 600);
    assert_eq!(outcome.household.store.lots, [Lot { kg: 50, weeks_old: 1 }]);
}

#[test]
fn the_largest_rent_is_charged_at_the_highest_price() {
    let mut week = week(Prices { buy: 1_000_000_000, sell: 20 }, vec![]);
    week.family.food = 0;
    week.rent = 1_000_000;
    let outcome = advance(&household(100), &week).unwrap();
    assert_eq!(outcome.report.rent, RentBook { handed_over: 100, charged: 999_900_000_000_000 });
}

#[test]
fn an_impossible_household_is_a_failure() {
    let mut home = household(5);
    home.store.seed = 6;
    let error = advance(&home, &week(CHEAP, vec![])).unwrap_err();
    assert!(matches!(error, stet::Error::Failed(Problem::SeedNotInStore)));
    assert_eq!(error.to_string(), "more seed is reserved than the store holds");
}

#[test]
fn a_number_out_of_range_is_rejected() {
    let free_grain = week(Prices { buy: 0, sell: 20 }, vec![]);
    let negative_sale = week(CHEAP, vec![Choice::SellGrain(-1)]);
    let with_rent = |rent| Week { rent, ..week(CHEAP, vec![]) };
    for bad in [free_grain, negative_sale, with_rent(-1), with_rent(1_000_001)] {
        let Err(stet::Error::Call(error)) = advance(&household(100), &bad) else {
            panic!("{bad:?} wasn't rejected");
        };
        assert_eq!(error.kind, stet::ErrorKind::InvalidArgument);
    }
}

#[test]
fn a_household_can_carry_anything_less_than_a_lost_day() {
    assert_eq!(household(100).part_day_lost, 0);

    let carrying = |part_day_lost| Household { weakness: 10_000, part_day_lost, ..household(100) };
    let mut week = week(CHEAP, vec![]);
    week.family.workdays = 1000;
    let outcome = advance(&carrying(9999), &week).unwrap();
    assert_eq!((outcome.report.days.too_weak, outcome.household.part_day_lost), (1000, 9999));

    for bad in [-1, 10_000] {
        let Err(stet::Error::Call(error)) = advance(&carrying(bad), &week) else {
            panic!("{bad} wasn't rejected");
        };
        assert_eq!(error.kind, stet::ErrorKind::InvalidArgument);
    }
}
