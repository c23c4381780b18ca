// Helpers for the tests that run the real main on a simulated machine.
import server/scenarios { CommandResult }
import ../main

pub fn with_tool(scene: fn()) { scenarios.run(main.main, autostart: false, scene) }

pub fn refusal(exit_code: u8, message: Str) -> CommandResult {
  CommandResult { exit_code, stderr: "mobile: {message}\n" }
}

// All that comes before the first arm on a list, if the plan leaves its limits at the defaults.
pub fn heading(weight: Str, width: Str) -> Text {
  """
    DRILLING LIST
    The mobile weighs {weight}, and turns in a circle {width} across.
    Holes are at least 10 mm from an end, and 10 mm from each other.
    Things on the same level pass at least 10 mm apart.
    Mark one end of each rod, and measure from it to the center of each hole.


    """
}
