// The tests that run the real main are in scenarios/, with a file for each subject. Only this file
// can name `main`, so they all start here.
import server/scenarios

// Runs the scene on a simulated machine that has the real program.
pub fn with_machine(scene: fn()) { scenarios.run(main, autostart: false, scene: scene) }
