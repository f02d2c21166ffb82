use std::process::Command;

#[test]
fn the_demo_prints_its_year() {
    let output = Command::new(env!("CARGO_BIN_EXE_treasurer")).output().unwrap();
    assert!(output.status.success());
    assert_eq!(
        String::from_utf8(output.stdout).unwrap(),
        "\
Ann's gift: $2300.00 spent, $700.00 left
  2026-02-10  Slates           $2300.00
Bo's gift: $2000.00 spent, $0.00 left
  2026-02-10  Slates            $200.00
  2026-11-03  Boiler repair    $1800.00
Youth grant: $320.12 spent, $679.88 left
  2026-04-18  Spring retreat    $320.12
General funds: $1220.13
  2026-04-18  Spring retreat    $320.13
  2026-07-20  Summer camp       $900.00
"
    );
}
