// The tree of stages that a plan describes.
import ./millis { Millis }

// The root stands for the whole run. Its budget is the deadline, and its name is empty.
pub type Stage {
  pub readonly name: Text,
  pub readonly path: Text,  // what messages call it, such as "extract/ledgers"
  pub readonly budget: Millis,
  pub readonly minimum: Millis,
  pub readonly children: List<Stage>,
}
  // A stage that gets only its minimum can still keep its promises to its children.
  claim 0 <= @children.sum(child => child.minimum) <= @minimum <= @budget
  claim @children.sum(child => child.budget) <= @budget

pub table Misfit    | message: Str {
  budgets_too_large | "the stages inside it have more time between them than it has"
  minimum_too_small | "its minimum is less than the minimums of the stages inside it"
  minimum_too_large | "its minimum is more than its budget"
}

// With no `minimum`, the stage is promised just what its children are.
pub fn Stage.new(
  name: Str,
  path: Str,
  budget: Millis,
  minimum: Millis?,
  take children: List<Stage>,
) -> Stage {
  if children.sum(child => i128(child.budget)) > budget { fail Misfit.budgets_too_large }

  needed = children.sum(child => child.minimum)
  promised = minimum else needed
  if promised < needed { fail Misfit.minimum_too_small }
  if promised > budget { fail Misfit.minimum_too_large }

  Stage { name, path, budget, minimum: promised, children }
}

// The part of the budget that's meant for the stage's own work.
pub fn Stage.own_budget(self) -> Millis { @budget - @children.sum(child => child.budget) }

pub fn Stage.has_child(self, name: Str) -> Bool { @children.any(child => child.name == name) }

// Whether this stage, or one at any depth inside it, has this name.
pub fn Stage.includes(self, name: Str) -> Bool {
  claim result == has_name(self, name)

  @name == name or @children.any(child => child.includes(name))
}

pub spec fn has_name(stage: Stage, name: Str) -> Bool {
  stage.name == name or any child in stage.children { has_name(child, name) }
}

// The stages from one of this one's children down to a stage of this name. That's the child itself
// if there is one, or else the first in the plan.
pub fn Stage.chain_to(self, name: Str) -> List<Stage> {
  proved require any child in @children { has_name(child, name) }
  claim result.last() is some(found) and found.name == name
  claim every stage in result { encloses(self, stage) }

  if @children.first_where(each => each.name == name) is some(child) { return [child] }
  child = @children.first_where(each => each.includes(name)) else panic("a child includes the name")
  [child] + child.chain_to(name)
}

pub fn encloses(outer: Stage, inner: Stage) -> Bool {
  outer == inner or outer.children.any(child => encloses(child, inner))
}

pub proof fn enclosing_is_transitive(outer: Stage, middle: Stage, inner: Stage) {
  require encloses(outer, middle) and encloses(middle, inner)
  claim encloses(outer, inner)

  prove every child in outer.children {
    if encloses(child, middle) { encloses(child, inner) }
  } by {
    enclosing_is_transitive(child, middle, inner)
  }
}

pub proof fn enclosed_names_are_included(outer: Stage, inner: Stage) {
  require encloses(outer, inner)
  claim every name: Text {
    if has_name(inner, name) { has_name(outer, name) }
  }

  if outer.children.first_where(each => encloses(each, inner)) is some(child) {
    enclosed_names_are_included(child, inner)
  }
}
