// Everything that the interview has been told.
import json { Json }
import ./codes { Code }
import ./family { Family }
import ./money { Cents, Unit }

// What's left to divide after debts and costs. There are no fractions of nothing, so it isn't 0.
pub type Value = Cents where it > 0

pub data Estate {
  deceased: Text,
  value: Value,
  code: Code,
  family: Family = Family(),
  unit: Unit = :cent,
}

pub Estate is Json
