// The day that's being studied, and all that follows from it.
import ./rules/energy
import ./rules/examples { Example }
import ./rules/setup { Setup }

pub var current: Setup = Example.commuter.setup()

pub live plan = @current.plan()
pub live totals = energy.totals(@current, @plan)

live punctual = @current.punctual()
pub live punctual_totals = energy.totals(@punctual, @punctual.plan())

pub fn open(setup: Setup) { @current = setup }
