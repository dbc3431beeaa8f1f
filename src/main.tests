// These tests run the real main on a simulated machine.
import server/scenarios { CommandResult, run_command }

const january = "date,description,amount\n2027-01-04,Pret,3.2\n"

test "a statement's lines are printed" with scenarios {
  scenarios.run(main, autostart: false, files: [("january.csv", january)], () => {
    expect run_command("january.csv") == CommandResult { stdout: "2027-01-04 3.20 PRET\n" }
  })
}
