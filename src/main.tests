// The command line. What each option does is tested in printing.tests and editor.tests.
import server/scenarios

test "--help gives the option" with scenarios {
  scenarios.run(main, autostart: false, () => {
    help = scenarios.run_command("--help")
    expect help.exit_code == 0 and help.stdout.contains("--pocket")
  })
}
