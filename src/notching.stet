// What notched buds are given, once the rest of a season's shoots are planned.

import ./form { Form, Units }
import ./shoots as sprouting { Plan, Shoot }
import ./wood { Branch, BranchId, Bud }

// Tops each notched bud up to a full shoot for as long as the growth lasts, lowest ids first. A bud
// that wakes only for its notch comes after the other shoots.
pub fn serve(edit plan: Plan, wood: [Branch], available: Units, form: Form) {
  if not wood.any(branch => is_waiting(branch, form)) { return }

  // The part of a share that a bud can't use would be stored, so the notched buds may have it.
  var shoots = plan.shoots.map(shoot => shoot.trimmed(form))
  var unspent = available - shoots.sum(shoot => shoot.share)
  places = find_woken(shoots)
  for id, branch in wood {
    if not is_waiting(branch, form) { continue }

    place = places.get(id)
    had = if place is some(at) { shoots[at].share } else { 0 }
    share = had + unspent
    length = sprouting.shoot_length(branch, :side, share, form)
    if length == 0 { continue }

    // It's offered all that's left, and keeps what it needs.
    shoot = Shoot { bud: Bud { branch: id, kind: :side }, share, length }.trimmed(form)
    unspent = share - shoot.share
    if place is some(at) { shoots[at] = shoot } else { shoots.push(shoot) }
  }

  plan = Plan { shoots, unused: available - shoots.sum(shoot => shoot.length) }
}

fn is_waiting(branch: Branch, form: Form) -> Bool {
  branch.is_notched and sprouting.can_wake(branch, form)
}

// Returns where each dormant bud's shoot is in the list, by its branch.
fn find_woken(shoots: [Shoot]) -> Map<BranchId, Size> {
  var places = Map<BranchId, Size>()
  for at, shoot in shoots {
    if shoot.bud.kind is :side { places[shoot.bud.branch] = at }
  }

  places
}
