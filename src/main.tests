// The two ways to run the real server on a simulated network, disk and clock. The tests that do so
// are in scenes/, with a file for each subject. They share scenes/helpers.tests and
// scenes/dice.tests.
import server/scenarios
import ./scenes/dice { LoadedDice }

pub fn with_server(settings: [Str] = [], autostart: Bool = true, scenario: fn()) {
  scenarios.run(main, autostart, settings, scenario)
}

fn main_with_loaded_dice() -> u8 {
  with Random = LoadedDice {} { main() }
}

pub fn with_loaded_dice(scenario: fn()) { scenarios.run(main_with_loaded_dice, scenario) }
