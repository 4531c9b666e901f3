// What notched buds are given, once the rest of a season's shoots are planned.

import ./form { Form, Units }
import ./regrowth { woken_length }
import ./shoots as sprouting { Plan, Shoot, cost, fits, full_shoot }
import ./wood { Branch, BranchId, Bud }

// Tops each notched bud up to a full shoot for as long as the growth lasts, lowest ids first. A bud
// that wakes only for its notch comes after the other shoots.
pub fn serve(edit plan: Plan, wood: [Branch], available: Units, form: Form) {
  proved require fits(plan, wood, available, form)
  claim never panics
  claim fits(plan, wood, available, form)
  claim only_lengthens_notched((old plan).shoots, plan.shoots, wood)
  claim woken_length(plan.shoots) >= woken_length((old plan).shoots)
  claim left_after(plan.shoots, available, form) <= left_after((old plan).shoots, available, form)
  claim every id, branch in wood {
    if has_notch_to_serve(branch, form) {
      is_served(plan.shoots, id, branch.distance, available, form)
    }
  }

  claim serves_in_order((old plan).shoots, plan.shoots, wood, form)

  if not wood.any(branch => has_notch_to_serve(branch, form)) { return }

  // The part of a share that a bud can't use would be stored, so the notched buds may have it.
  var shoots = plan.shoots.map(shoot => shoot.trimmed(form))
  var unspent = available - shoots.sum(shoot => shoot.share)
  places = find_woken(shoots)
  for id, branch in wood {
    invariant unspent >= 0 and shoots.sum(shoot => shoot.share) + unspent == available
    invariant every shoot in shoots {
      sprouting.is_allowed(shoot, wood, form) and shoot.share == cost(shoot, form)
    }

    invariant only_lengthens_notched(plan.shoots, shoots, wood)
    invariant every at, shoot in shoots {
      if at >= plan.shoots.size or shoot.length > plan.shoots[at].length { shoot.bud.branch < id }
    }

    invariant sprouting.has_no_bud_twice(shoots)
    invariant woken_length(shoots) >= woken_length(plan.shoots)
    invariant unspent <= left_after(plan.shoots, available, form)
    invariant every other in 0..id {
      if has_notch_to_serve(wood[other], form) {
        has_all_it_can(shoots, other, wood[other].distance, unspent, form)
      }
    }

    invariant serves_in_order(plan.shoots, shoots, wood, form)

    if not has_notch_to_serve(branch, form) { continue }

    place = places.get(id)
    had = if place is some(at) { shoots[at].share } else { 0 }
    share = had + unspent
    length = sprouting.shoot_length(branch, :side, share, form)
    if length == 0 { continue }

    // It's offered all that's left, and keeps what it needs.
    shoot = Shoot { bud: Bud { branch: id, kind: :side }, share, length }.trimmed(form)
    unspent = share - shoot.share
    if place is some(at) { shoots[at] = shoot } else { shoots.push(shoot) }
  }

  plan = Plan { shoots, unused: available - shoots.sum(shoot => shoot.length) }
}

// Whether a branch has a notched bud that sap can reach.
fn has_notch_to_serve(branch: Branch, form: Form) -> Bool {
  branch.is_notched and sprouting.can_wake(branch, form)
}

// Returns where each dormant bud's shoot is in the list, by its branch.
fn find_woken(shoots: [Shoot]) -> Map<BranchId, Size> {
  claim never panics
  claim every id: BranchId {
    bud = Bud { branch: id, kind: :side }
    match result.get(id) {
      some(at) => at < shoots.size and shoots[at].bud == bud
      none => not sprouting.grows(shoots, bud)
    }
  }

  var places = Map<BranchId, Size>()
  for at, shoot in shoots {
    if shoot.bud.kind is :side { places[shoot.bud.branch] = at }
  }

  places
}

// Every bud that would have grown still does. Only a notched one grows more, and none grows less.
spec fn only_lengthens_notched(usual: [Shoot], shoots: [Shoot], wood: [Branch]) -> Bool {
  shoots.size >= usual.size and every at, shoot in shoots {
    is_notched = shoot.bud.kind is :side and wood.get(shoot.bud.branch)?.is_notched == true
    if at < usual.size {
      shoot.bud == usual[at].bud
        and shoot.length >= usual[at].length
        and (is_notched or shoot.length == usual[at].length)
    } else {
      is_notched
    }
  }
}

// A bud gains by its notch only if each notched one with a lower id has a full shoot. But growth
// that was too little to wake one of those may still lengthen a shoot that was growing anyway.
spec fn serves_in_order(usual: [Shoot], shoots: [Shoot], wood: [Branch], form: Form) -> Bool {
  every at, shoot in shoots {
    every id, branch in wood {
      has_gained = at >= usual.size or shoot.length > usual[at].length
      if has_gained and id < shoot.bud.branch and has_notch_to_serve(branch, form) {
        is_full(shoots, id, branch.distance, form)
          or (at < usual.size and not sprouting.grows(shoots, Bud { branch: id, kind: :side }))
      }
    }
  }
}

// A branch has a notch just if it had one before, and still has that bud.
pub spec fn keeps_notches_on_buds(before: [Branch], after: [Branch]) -> Bool {
  every id, now in after {
    now.is_notched == (id < before.size and before[id].is_notched and now.has_bud(:side))
  }
}

// Each notched bud within reach is served, unless it `died`.
pub spec fn serves_every_notch(
  shoots: [Shoot],
  died: [Bud],
  wood: [Branch],
  available: Int,
  form: Form,
) -> Bool {
  every id, branch in wood {
    if branch.is_notched
        and branch.distance < form.reach
        and not died.has(Bud { branch: id, kind: :side }) {
      is_served(shoots, id, branch.distance, available, form)
    }
  }
}

// A branch's dormant bud grows a full shoot, or these shoots leave nothing that it could use.
pub spec fn is_served(
  shoots: [Shoot],
  id: BranchId,
  distance: Int,
  available: Int,
  form: Form,
) -> Bool {
  has_all_it_can(shoots, id, distance, left_after(shoots, available, form), form)
}

spec fn has_all_it_can(
  shoots: [Shoot],
  id: BranchId,
  distance: Int,
  left: Int,
  form: Form,
) -> Bool {
  is_awake = sprouting.grows(shoots, Bud { branch: id, kind: :side })
  is_full(shoots, id, distance, form) or left <= if is_awake { 0 } else { form.wake_threshold }
}

spec fn is_full(shoots: [Shoot], id: BranchId, distance: Int, form: Form) -> Bool {
  any shoot in shoots {
    shoot.bud == Bud { branch: id, kind: :side } and shoot.length == full_shoot(distance, form)
  }
}

spec fn left_after(shoots: [Shoot], available: Int, form: Form) -> Int {
  available - shoots.sum(shoot => cost(shoot, form))
}
