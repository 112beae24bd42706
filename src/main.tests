// Scenes run the real main, with no settings, on a simulated network, disk and clock.
import server/scenarios
import ./party { joined }  // so that stet eval has it

pub fn play(scene: fn()) { scenarios.run(main, scene) }
