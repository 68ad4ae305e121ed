// The tests of the whole program are in commands/, by subject. Start with commands/scenes.tests.
import server/scenarios

// They run main through this, since it's private.
pub fn on_simulated_machine(steps: fn()) { scenarios.run(main, autostart: false, steps) }
