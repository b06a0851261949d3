// These tests run the real main on a simulated machine.
import server/scenarios { run_command }

fn with_tool(scene: fn()) { scenarios.run(main, autostart: false, scene) }

test "--list-facts names each fact" with scenarios {
  with_tool(() => {
    listed = run_command("--list-facts").stdout
    expect listed.lines().size == 13
    expect listed.starts_with("line           Angles on a straight line add up to 180°.\n")
  })
}
