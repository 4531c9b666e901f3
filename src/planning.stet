// Which buds a season's growth goes to, and how much each is given.

import ./form { Form, Units }
import ./notching
import ./regrowth { Loss }
import ./sap
import ./shoots as sprouting { Plan }
import ./supply { Supply }
import ./tying { Drops }
import ./wood as woods { Branch, Bud }

// What the gardener's ties, cuts and notches ask of a season.
pub data Demands {
  drops: read Drops,
  loss: read Loss,
  // How many millimetres of the loss the tree wants its dormant buds to grow.
  wanted: Size,
  may_have_notch: Bool,
}

// Shares out what's available, first by the flow of sap and the winter's ties, then to make up a
// loss, and then to the notched buds.
pub fn plan_season(wood: [Branch], supply: Supply, demands: Demands, form: Form) -> Plan {
  // So thinning can't change the shoots.
  proved require every branch in wood { not branch.has_blossom }
  proved require wood.size > 0 and woods.is_connected(wood) and supply.light.size == wood.size
  proved require every id in demands.loss.branches { id < wood.size }
  proved require every id, _ in demands.drops { id < wood.size }
  proved require demands.may_have_notch or every branch in wood { not branch.is_notched }
  claim never panics except [sap.part_of]
  claim result.shoots.sum(shoot => shoot.share) <= supply.available
  claim result.shoots.sum(shoot => shoot.length) >= result.shoots.size
  claim result.shoots.sum(shoot => shoot.length) + result.unused == supply.available
  claim sprouting.has_no_bud_twice(result.shoots)
  claim every shoot in result.shoots { sprouting.is_allowed(shoot, wood, form) }
  claim tying.holds_back(result.shoots, wood, demands.drops, form)
  claim if demands.wanted > 0
      and supply.available > form.wake_threshold
      and result.shoots.is_empty() {
    every branch in wood { not sprouting.can_wake(branch, form) }
  }

  claim regrowth.woken_length(result.shoots) >= demands.wanted
    or regrowth.is_spent(result.shoots, supply.available, form)
    or every id, branch in wood {
      if sprouting.can_wake(branch, form) {
        sprouting.grows(result.shoots, Bud { branch: id, kind: :side })
      }
    }

  claim every id, branch in wood {
    if branch.is_notched and sprouting.can_wake(branch, form) {
      notching.is_served(result.shoots, id, branch.distance, supply.available, form)
    }
  }

  var plan = follow_sap(wood, supply, demands.drops, form)
  if demands.wanted > 0 {
    plan = with_regrowth(plan, wood, demands, supply.available, form)
  }

  // The notches come last, so that they can't change what any other bud grows.
  if demands.may_have_notch { notching.serve(edit plan, wood, supply.available, form) }
  plan
}

// Returns the usual shoots, from the buds that the flow of sap gives enough.
fn follow_sap(wood: [Branch], supply: Supply, drops: Drops, form: Form) -> Plan {
  proved require wood.size > 0 and woods.is_connected(wood) and supply.light.size == wood.size
  proved require every id, _ in drops { id < wood.size }
  claim never panics except [sap.part_of]
  claim sprouting.fits(result, wood, supply.available, form)
  claim tying.holds_back(result.shoots, wood, drops, form)

  draws = sap.find_draws(wood, supply.light, form)
  outflow = sap.outflow(supply.available, supply.trunk, draws[0], form)
  var shares = sap.share_out(wood, draws, form, outflow)
  tying.slow_leaders(edit shares, wood, drops, form)
  Plan { shoots, unused } = sprouting.plan(wood, shares, form)
  Plan { shoots, unused: supply.available - outflow + unused }
}

// Returns the usual shoots, followed by those that it takes to regrow what's wanted.
fn with_regrowth(
  usual: Plan,
  wood: [Branch],
  demands: Demands,
  available: Units,
  form: Form,
) -> Plan {
  proved require sprouting.fits(usual, wood, available, form)
  proved require woods.is_connected(wood) and every id in demands.loss.branches { id < wood.size }
  claim never panics
  claim sprouting.fits(result, wood, available, form)

  // The bud below a thick cut can draw nearly all the sap, which would leave none to regrow with.
  trimmed = usual.shoots.map(shoot => shoot.trimmed(form))
  regrown = regrowth.plan(wood, demands.loss, demands.wanted, trimmed, available, form)
  prove regrown.sum(shoot => shoot.length) <= regrown.sum(shoot => shoot.share)
  prove trimmed.sum(shoot => shoot.length) <= trimmed.sum(shoot => shoot.share)
  Plan { shoots: trimmed + regrown, unused: usual.unused - regrown.sum(shoot => shoot.length) }
}
