// The tree of stages that a plan describes.
import ./millis { Millis }

// The root stands for the whole run. Its budget is the deadline, and its name is empty.
pub type Stage {
  pub readonly name: Text,
  pub readonly path: Text,  // what messages call it, such as "extract/ledgers"
  pub readonly budget: Millis,
  pub readonly minimum: Millis,
  pub readonly children: List<Stage>,
}
  // A stage that gets only its minimum can still keep its promises to its children.
  claim 0 <= @children.sum(child => child.minimum) <= @minimum <= @budget
  claim @children.sum(child => child.budget) <= @budget

pub table Misfit    | message: Str {
  budgets_too_large | "the stages inside it have more time between them than it has"
  minimum_too_small | "its minimum is less than the minimums of the stages inside it"
  minimum_too_large | "its minimum is more than its budget"
}

// With no `minimum`, the stage is promised just what its children are.
pub fn Stage.new(
  name: Str,
  path: Str,
  budget: Millis,
  minimum: Millis?,
  take children: List<Stage>,
) -> Stage {
  if children.sum(child => i128(child.budget)) > budget { fail Misfit.budgets_too_large }

  needed = children.sum(child => child.minimum)
  promised = minimum else needed
  if promised < needed { fail Misfit.minimum_too_small }
  if promised > budget { fail Misfit.minimum_too_large }

  Stage { name, path, budget, minimum: promised, children }
}

// The part of the budget that's meant for the stage's own work.
pub fn Stage.own_budget(self) -> Millis { @budget - @children.sum(child => child.budget) }

// Whether this stage, or one at any depth inside it, has this name.
pub fn Stage.includes(self, name: Str) -> Bool {
  claim result == has_name(self, name)

  @name == name or @children.any(child => child.includes(name))
}

pub spec fn has_name(stage: Stage, name: Str) -> Bool {
  stage.name == name or any child in stage.children { has_name(child, name) }
}
