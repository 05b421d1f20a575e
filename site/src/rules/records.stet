// The most that has been delivered under each contract.
import json { Json }
import ./contract { Contract }

// The keys are the contracts' names.
pub type Records { best_tons: Map<Text, Int> = Map() }
pub Records is Json

pub fn Records.new() -> Records { Records {} }

pub fn Records.best(self, contract: Contract) -> Int { @best_tons.get(contract.name) else 0 }

// Returns whether this is a new record.
pub fn Records.add(edit self, contract: Contract, delivered: Int) -> Bool {
  claim result == (delivered > old @best(contract))
  claim @best(contract) == max(delivered, old @best(contract))
  claim every other: Contract { other == contract or @best(other) == (old self).best(other) }

  if delivered <= @best(contract) { return false }
  @best_tons[contract.name] = delivered
  true
}
