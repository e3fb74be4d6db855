//! Plays one year, and prints what happened and what each choice and due came to cost.

use stet_harvest::*;
use until_the_next_harvest::{
    household, year, year_paying_fees_by, year_putting_off_fees, SCHOOL_PATIENCE,
};

fn main() -> Result<(), stet::Error<Problem>> {
    let (start, weeks) = (household(), year());

    println!("week  price  store  cash  goats  wage days  weeding  found food by");
    let mut home = start.clone();
    for (number, week) in weeks.iter().enumerate() {
        let outcome = advance(&home, week)?;
        if number % 4 == 3 || !week.choices.is_empty() || !outcome.food_steps.is_empty() {
            print_week(number, week, &outcome);
        }
        home = outcome.household;
    }

    println!("\nWhat each choice had done by the end of the year:");
    for later in later_costs(&start, &weeks)? {
        print_effect(&format!("week {}, {:?}", later.week, later.choice), &later.effect);
    }

    println!("\nWhat the school fees had done by the end of the year:");
    for cost in due_costs(&start, &weeks)? {
        print_effect(&format!("week {}, a due of {}", cost.week, cost.due.amount), &cost.effect);
    }

    println!(
        "\nPaying the fees with grain alone, compared with selling both goats and less grain:"
    );
    let other = year_paying_fees_by(vec![Choice::SellGoats(2), Choice::SellGrain(150)]);
    print_comparison(&compare(&start, &weeks, &other)?);

    println!("\nPaying on time, compared with putting the fees off for {SCHOOL_PATIENCE} weeks:");
    print_comparison(&compare(&start, &weeks, &year_putting_off_fees())?);
    Ok(())
}

fn print_comparison(by_week: &[Effect]) {
    for number in [20, 40, 51] {
        print_effect(&format!("by week {number}"), &by_week[number]);
    }
}

fn print_week(number: usize, week: &Week, outcome: &Outcome) {
    let Outcome { household: home, report, food_steps, .. } = outcome;
    let steps: Vec<_> =
        food_steps.iter().map(|step| format!("{:?} {} kg", step.fallback, step.covered)).collect();
    println!(
        "{number:4} {:6} {:6} {:5} {:6} {:10} {:8}  {}",
        week.market.grain.buy,
        home.store.lots.iter().map(|lot| lot.kg).sum::<i64>(),
        home.cash,
        home.herd.goats.len(),
        report.days.wages,
        report.days.weeding,
        steps.join(", "),
    );
}

fn print_effect(title: &str, effect: &Effect) {
    let verdict = if effect.cost < 0 { "gained" } else { "cost" };
    println!("  {title}: {verdict} {} coins", effect.cost.abs());
    let figures = [
        (effect.earned_from_grain, "coins from selling grain"),
        (effect.spent_on_grain, "coins spent on grain"),
        (effect.grain_bought, "kg bought"),
        (effect.grain_received, "kg received from relatives"),
        (effect.grain_harvested, "kg harvested"),
        (effect.hunger, "kg of meals missed"),
        (effect.goats_sold, "goats sold"),
        (effect.wages, "coins of wages"),
        (effect.interest, "coins of interest"),
        (effect.late_fees, "coins of late fees"),
    ];
    for (amount, label) in figures.into_iter().filter(|(amount, _)| *amount != 0) {
        println!("    {amount:+7} {label}");
    }
}
