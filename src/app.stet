// The state of the bench, and what the tuner can do to it. It knows nothing of the screen.
import ./temperament { Temperament }

pub data App { temperament: Temperament }

pub fn App.new() -> App { App { temperament: Temperament.new(:pure) } }
