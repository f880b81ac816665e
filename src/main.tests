// Runs the real server on a simulated network, disk and clock. The tests that do so are in scenes/,
// with a file for each subject.
import server/scenarios

pub fn with_server(scene: fn()) { with_first_owner("olga", scene) }

pub fn with_first_owner(name: Str, scene: fn()) {
  scenarios.run(main, settings: ["OWNER_NAME={name}", "OWNER_PASSWORD={name} password"], scene)
}

// The scene starts the server itself, with no first owner.
pub fn with_stopped_server(scene: fn()) { scenarios.run(main, autostart: false, scene) }
