// Grows a woody plant season by season. Its buds compete for light and sap, so cutting or tying a
// branch changes what grows later.

pub module

import ./src/form as forms
import ./src/wood as woods

pub type Lean = forms.Lean

pub type Form = forms.Form
pub type Millimetres = forms.Millimetres
pub type Percent = forms.Percent
pub type Degrees = forms.Degrees
pub type Units = forms.Units
pub type Point = woods.Point
pub type Branch = woods.Branch
pub type BranchId = woods.BranchId
pub type Fate = woods.Fate
pub type Bud = woods.Bud
pub type BudKind = woods.BudKind

// A tree is a plain value, so a copy of it can be kept for undo, or grown to preview a cut.
pub type Tree { pub readonly form: Form, wood: List<Branch> }
  // No branch floats in the air.
  claim woods.is_connected(@wood)

// Returns a seedling, which is one upright branch whose id is 0.
pub fn Tree.plant(form: Form = Form {}) -> Tree {
  Tree { form, wood: [woods.seedling(form.bud_spacing)] }
}

// Returns the living branches. Each comes after the one that it grew from.
pub fn Tree.branches(self) -> List<Branch> {
  claim identical(result, @wood.filter(branch => branch.fate is :living))

  @wood.filter(branch => branch.is_living())
}

// Returns any branch that the tree has ever had. A removed one is as it was when it was removed.
pub fn Tree.branch(self, id: Int) -> Branch? {
  claim identical(result, @wood.get(id))

  @wood.get(id)
}
