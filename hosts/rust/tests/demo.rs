use std::process::Command;

#[test]
fn the_demo_serves_its_trucks() {
    let output = Command::new(env!("CARGO_BIN_EXE_controller"))
        .output()
        .unwrap();
    assert!(output.status.success());
    assert_eq!(
        String::from_utf8(output.stdout).unwrap(),
        "\
R is a reefer, and only rows 4 and 5 have power.
A truck has come for A.
  C from bay 0 row 0 to bay 0 row 2: failed, Fault(SlotBlocked)
  C from bay 0 row 0 to bay 0 row 3: confirmed
  B from bay 0 row 0 to bay 0 row 3: failed, TimedOut
  B from bay 0 row 0 to bay 0 row 3: confirmed
  A from bay 0 row 0 to the truck: confirmed
  Delivered A, with 2 rehandles.
A truck has come for E.
  E from bay 0 row 1 to the truck: confirmed
  Delivered E, with 0 rehandles.
A truck has come for J.
  R from bay 0 row 4 to bay 0 row 5: confirmed
  J from bay 0 row 4 to the truck: confirmed
  Delivered J, with 1 rehandles.
A truck has come for Z.
  Not delivered: the container isn't in the yard.
"
    );
}
