import ./ranking { Test }
import ./survey { Measure }

pub fn most(measure: Measure) -> Test { Test { measure, preference: :most } }
pub fn least(measure: Measure) -> Test { Test { measure, preference: :least } }
