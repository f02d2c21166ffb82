use std::process::Command;

#[test]
fn the_demo_prints_its_year_and_a_months_close() {
    let output = Command::new(env!("CARGO_BIN_EXE_treasurer")).output().unwrap();
    assert!(output.status.success());
    assert_eq!(
        String::from_utf8(output.stdout).unwrap(),
        "\
Ann's gift: $2300.00 spent, $700.00 left
  2026-02-10  Slates           $2300.00
Bo's gift: $2000.00 spent, $0.00 left
  2026-02-10  Slates            $200.00
  2026-11-03  Boiler repair    $1800.00
Youth grant: $320.12 spent, $679.88 left
  2026-04-18  Spring retreat    $320.12
General funds: $1220.13
  2026-04-18  Spring retreat    $320.13
  2026-07-20  Summer camp       $900.00

Closed through 2026-02-28
Ann's gift: $500.00 spent, $2500.00 left
  2026-02-10  Slates            $500.00
Bo's gift: $2000.00 spent, $0.00 left
  2026-02-10  Slates           $2000.00
Youth grant: $320.12 spent, $679.88 left
  2026-04-18  Spring retreat    $320.12
General funds: $3020.13
  2026-04-18  Spring retreat    $320.13
  2026-07-20  Summer camp       $900.00
  2026-11-03  Boiler repair    $1800.00
Ann's gift: $500.00 on closed expenses, $0.00 lapsed
Bo's gift: $2000.00 on closed expenses, $0.00 lapsed
Youth grant: $0.00 on closed expenses, $0.00 lapsed
Corrections would free $1800.00
  Ann's gift on Slates: +$1800.00
  Bo's gift on Slates: -$1800.00
"
    );
}
