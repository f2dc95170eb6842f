// One case in play. It uses no ports, and leaves the wording of its answers to the session.
import ./cases { Case }
import ./sheet { Sheet }

pub type Game { pub readonly case: Case, pub readonly sheet: Sheet }

pub fn Game.new(case: Case) -> Game { Game { case, sheet: Sheet(case.map) } }
