// Grows a woody plant season by season. Its buds compete for light and sap, so cutting or tying a
// branch changes what grows later.

pub module

import random
import ./src/blossom
import ./src/cutting
import ./src/foliage { cast_shade }
import ./src/form as forms
import ./src/fruit
import ./src/notching
import ./src/planning { Demands }
import ./src/regrowth { Loss }
import ./src/revival
import ./src/sap
import ./src/shade as shading
import ./src/shoots as sprouting { Plan }
import ./src/supply { Supply }
import ./src/turning { Swing }
import ./src/tying
import ./src/winter { Winter }
import ./src/withering { Reprieve }
import ./src/wood as woods

pub type Lean = forms.Lean

pub type Form = forms.Form
pub type Fruiting = forms.Fruiting
pub type Season = forms.Season
pub type Millimetres = forms.Millimetres
pub type Percent = forms.Percent
pub type Degrees = forms.Degrees
pub type Slope = forms.Slope
pub type Units = forms.Units
pub type FruitSize = forms.FruitSize
pub type Point = woods.Point
pub type Branch = woods.Branch
pub type BranchId = woods.BranchId
pub type Fate = woods.Fate
pub type Bud = woods.Bud
pub type BudKind = woods.BudKind
pub type Removal = woods.Removal
pub type Shoot = sprouting.Shoot
pub type Fruit = fruit.Fruit

// What happened in one season.
pub data Report {
  // What the leaves gathered, in whole units.
  gathered: Units,
  // That, plus what was in store.
  available: Units,
  // What the buds turned into wood, plus the crop.
  handed_out: Units,
  // What's kept for next season.
  stored: Units,
  // All of the season's new shoots, from tips and from dormant buds.
  shoots: List<Shoot>,
  // The dormant buds that woke.
  woke: List<Bud>,
  // The buds that died of shade or of age, or were on wood that was shed.
  died: List<Bud>,
  // The branches that the tree dropped.
  shed: List<BranchId>,
  // The fruit that was picked as the season ended, in order of id.
  fruits: List<Fruit> = [],
  // The total of their sizes.
  crop: Units = 0,
  // The branches whose blossoms dropped, in order of id.
  dropped: List<BranchId> = [],
  // The branches that set a blossom as the season ended, in order of id.
  blossomed: List<BranchId> = [],
}

pub type Refusal =
  | no_such_branch(Int)
  | already_removed(Int)
  | no_direction
  | into_ground
  | no_blossom(Int)
  | no_dormant_bud(Int)
  | out_of_reach(Int)
  | due_to_be_shed(Int)
  | dying_of_age(Int)

Refusal is Shown {
  fn text(self) -> Text {
    match self {
      :no_such_branch(id) => "the tree has no branch {id}"
      :already_removed(id) => "branch {id} has been cut or shed"
      :no_direction => "a direction has to be finite, and not zero"
      :into_ground => "the tie would push wood into the ground"
      :no_blossom(id) => "branch {id} has no blossom"
      :no_dormant_bud(id) => "branch {id} has no dormant bud"
      :out_of_reach(id) => "branch {id} is at the end of the tree's reach"
      :due_to_be_shed(id) => "branch {id} is due to be shed next season"
      :dying_of_age(id) => "the dormant bud on branch {id} will die of age next season"
    }
  }
}

// A tree is a plain value, so a copy of it can be kept for undo, or grown to preview a cut.
pub type Tree {
  pub readonly form: Form,
  // How many seasons it has grown for.
  pub readonly age: Size = 0,
  // Growth that it has gathered and not yet used.
  pub readonly stored: Units = 0,
  wood: List<Branch>,
  // What it has lost to cuts, and has yet to regrow.
  loss: Loss = Loss {},
  // The length of all the wood that it has ever had.
  total_length: Size,
  // What it remembers from the end of one season until the next.
  winter: Winter,
  // A tree that has never been notched is spared the search for notches.
  was_ever_notched: Bool = false,
}
  // No branch floats in the air.
  claim @wood.size > 0 and woods.is_connected(@wood) and woods.is_joined(@wood)
  // A bud that has grown is used up for as long as its shoot lives.
  claim woods.has_one_shoot_per_bud(@wood)
  // The rule on shedding rests on these.
  claim woods.has_length(@wood) and withering.is_bare_outward(@wood)
  claim @winter.fits(@wood)
  // A blossom is on living wood that's too lately in leaf to be shed before it fruits.
  claim every branch in @wood {
    if branch.has_blossom {
      branch.fate is :living and branch.bare_seasons == 0 and @form.fruiting is not none
    }
  }
  // A notch is on a dormant bud, and no season overlooks it.
  claim every branch in @wood {
    if branch.is_notched {
      branch.fate is :living and branch.has_side_bud and @was_ever_notched
    }
  }
  // These keep its arithmetic and its indexes in range.
  claim @total_length == woods.total_length(@wood) and @total_length <= woods.most_wood
  claim @loss.length + woods.standing_length(@wood) <= @total_length
  claim every id in @loss.branches { id < @wood.size }
  claim every branch in @wood { branch.bare_seasons <= @age and branch.age <= @age }
  // Wood never gets thinner or shorter, and what's removed stays as it was.
  claim every pub method { woods.endures(old @wood, @wood) }
  // A cut always leaves something to grow from.
  claim every pub method { cutting.leaves_no_blind_wound(old @wood, @wood) }
  // The other claims judge a call by the form, so it mustn't change that.
  claim every pub method { identical(@form, old @form) }

// Returns a seedling, which is one upright branch whose id is 0.
pub fn Tree.plant(form: Form = Form {}) -> Tree {
  claim never panics

  wood: List<Branch> = [woods.seedling(form.bud_spacing)]
  Tree { form, winter: Winter.after(wood, 0), wood, total_length: form.bud_spacing }
}

// Returns the living branches. Each comes after the one that it grew from.
pub fn Tree.branches(self) -> List<Branch> {
  claim never panics
  claim identical(result, @wood.filter(branch => branch.fate is :living))

  @wood.filter(branch => branch.is_living())
}

// Returns any branch that the tree has ever had. A removed one is as it was when it was removed.
pub fn Tree.branch(self, id: Int) -> Branch? {
  claim never panics
  claim identical(result, @wood.get(id))

  @wood.get(id)
}

// Returns the light at the end of each living branch, by id, as the tree stands now. It's rounded
// down, and a tip that has less than the form's `least_light` dies in the next season.
pub fn Tree.light(self) -> Map<BranchId, Percent> {
  claim never panics except [shading.coordinate_of]
  claim every id: BranchId { result.has(id) == woods.is_standing(@wood, id) }

  // The shade's light is in thousandths.
  claim every id, branch in @wood {
    if branch.fate is :living {
      result[id] == cast_shade(@wood, @form).light_at(branch.end) / 10
    }
  }

  shade = cast_shade(@wood, @form)
  var light = Map<BranchId, Percent>()
  for id, branch in @wood {
    if branch.is_living() {
      light[id] = shading.whole_percent(shade.light_at(branch.end))
    }
  }

  light
}

// Grows the tree for one season.
pub fn Tree.grow(edit self, season: Season) -> Report {
  // Apart from a tree that's too large, the exceptions are three checks on floats.
  claim never panics except [woods.outgrown, shading.coordinate_of, sap.part_of, turning.square_to]

  // No growth is lost or invented, and all that's handed out becomes wood or fruit.
  claim result.available == old @stored + result.gathered
  claim result.handed_out + result.stored == result.available and result.stored == @stored
  claim woods.total_length(@wood) - woods.total_length(old @wood) + result.crop == result.handed_out
  claim result.shoots.sum(shoot => shoot.share) <= result.available

  // Only leaves in the sun gather, and a shoot that was cut counts for just the one season.
  spec leafy_length = woods.leafy_length(old @wood, old @winter.first_new)
  claim sap.is_within_yield(result.gathered, leafy_length, season.sunlight)
  claim @winter.first_new == old @wood.size
  claim woods.is_standing(old @wood, 0) or result.gathered == 0

  // All new wood comes from the shoots in the report, and each of those was allowed to grow.
  claim every shoot in result.shoots { sprouting.is_allowed(shoot, old @wood, @form) }
  claim sprouting.grew_from(result.shoots, old @wood.size, @wood)
  claim every id in old @wood.size..@wood.size { @wood[id].fate is :living and @wood[id].age == 0 }

  // No bud grows twice, and each shoot's own wood is as long as the report says.
  claim sprouting.has_no_bud_twice(result.shoots)
  claim sprouting.has_lengths_of(result.shoots, old @wood.size, @wood)
  claim result.woke
    == result.shoots.filter(shoot => shoot.bud.kind is :side).map(shoot => shoot.bud)

  // A season moves no wood, and ages what's living by one.
  claim @age == old @age + 1 and woods.ages_in_place(old @wood, @wood)

  // Only wood that has long been bare is shed, and the report lists just that.
  spec missing = (old self).missing()
  spec standing = woods.standing_length(old @wood)
  spec is_short = regrowth.is_over_a_tenth(missing, standing)
  claim withering.sheds_by_rule(
    old @wood,
    @wood,
    old @winter.first_new,
    @form,
    is_short and result.available > @form.wake_threshold,
  )
  claim woods.lists_lost_branches(result.shed, old @wood, @wood)
  claim every id, was in old @wood {
    if was.has_leaves() { @wood[id].fate is :living }
  }

  // A bud dies just if its wood is shed, or of shade or age, and the report lists each once.
  // Waiting for a first shoot doesn't age a dormant bud.
  claim every bud: Bud {
    if woods.bears(old @wood, bud) {
      was = (old @wood)[bud.branch]
      brightness = cast_shade(old @wood, @form).light_at(was.end)
      is_shed = @wood[bud.branch].fate is :shed
      is_doomed = withering.is_doomed(was, bud.kind, brightness, @form, (old self).has_waited())
      dies = is_shed or is_doomed
      result.died.count_of(bud) == if dies { 1 } else { 0 }
    } else {
      not result.died.has(bud)
    }
  }

  // Any bud that neither died nor grew is still there.
  claim sprouting.keeps_other_buds(result.shoots, result.died, old @wood, @wood)
  claim every shoot in result.shoots { not result.died.has(shoot.bud) }

  // A tree that's short of wood grows if it has a bud and the growth to wake one, and it doesn't
  // shed or kill the last such bud.
  claim if is_short
      and result.available > @form.wake_threshold
      and (old @wood).any(branch => withering.has_bud_to_wake(branch, @form)) {
    result.handed_out > result.crop and withering.keeps_a_bud(old @wood, @wood, @form)
  }

  // Dormant buds grow an eighth of the loss that's over a tenth, unless buds or growth run out.
  claim regrowth.covers_an_eighth(regrowth.woken_length(result.shoots), missing, standing)
    or regrowth.is_spent(result.shoots, result.available, @form)
    or withering.leaves_no_bud_asleep(result.woke, old @wood, @wood, @form)

  // A leader that the winter's ties lowered grows half a full shoot at most, for this one season.
  claim tying.holds_back(result.shoots, old @wood, old @winter.drops, @form)
    and @winter.drops.is_empty()

  // A notched bud within reach that doesn't die grows a full shoot, unless growth runs out.
  claim notching.serves_every_notch(result.shoots, result.died, old @wood, result.available, @form)

  // A notch stays for just as long as its bud, and a season adds none.
  claim notching.keeps_notches_on_buds(old @wood, @wood)

  // Only wood makes up for what was cut.
  claim @missing() == max(missing - (result.handed_out - result.crop), 0)

  // Each blossom becomes one fruit or drops, and no fruit comes from anything else.
  claim fruit.is_in_order(result.fruits) and woods.is_rising(result.dropped)
  claim blossom.ends_each_once(old @wood, result.fruits, result.dropped)

  // The fruits share an allowance from what the shoots leave, and the best lit blossoms stay.
  claim result.crop == result.fruits.sum(each => each.size)
  claim if @form.fruiting is some(habit) {
    allowance = fruit.allowance_from(result.stored + result.crop, season.sunlight)
    fruit.shares_fairly(result.fruits, result.dropped.size, allowance, habit.fruit_size)
  }

  claim if cast_shade(old @wood, @form) returns before {
    every id, kept in old @wood {
      every other, lost in old @wood {
        if fruit.is_in_fruit(result.fruits, id) and result.dropped.has(other) {
          fruit.goes_before(id, before.light_at(kept.end), other, before.light_at(lost.end))
        }
      }
    }
  }

  // A crop never costs the tree over half of its store, and never hangs on wood that has fallen.
  claim result.crop <= result.stored
  claim every each in result.fruits { woods.is_standing(@wood, each.branch) }

  // The new blossoms are on just the wood that suits the habit and bore no fruit.
  claim every id, now in @wood {
    now.has_blossom
      == (@form.fruiting is some(habit)
        and now.fate is :living
        and blossom.suits(now, cast_shade(@wood, @form).light_at(now.end), habit)
        and not fruit.is_in_fruit(result.fruits, id))
  }

  claim blossom.lists_all(result.blossomed, @wood)

  // The blossoms come off first, so that nothing about the shoots can depend on them.
  blossoms = blossom.take_all(edit @wood, @form)

  // The leaves gather light.
  supply = Supply.gather(@wood, @winter, @stored, season, @form)
  available = supply.available
  if @total_length + available > woods.most_wood or @age == Size.largest() { woods.outgrown() }

  // Shaded and old buds die, and bare wood is shed.
  wanted = @loss.wanted(@wood)
  reprieve = Reprieve {
    has_waited: withering.is_waiting_seedling(@wood, @age),
    is_regrowing: wanted > 0 and available > @form.wake_threshold,
  }

  withered =
    withering.wither(edit @wood, supply.leaves, supply.light, @form, reprieve, @winter.first_new)

  // The growth is shared among the buds that are left.
  demands = Demands { drops: @winter.drops, loss: @loss, wanted, may_have_notch: @was_ever_notched }
  Plan { shoots, unused } = planning.plan_season(@wood, supply, demands, @form)
  grown = shoots.sum(shoot => shoot.length)

  // The old wood thickens, and the shoots grow. Each season has its own stream, so a caller may use
  // one seed for them all.
  first_new = @wood.size
  var rng = random.stream(season.seed, @age)
  woods.add_rings(edit @wood, supply.leaves)
  sprouting.sprout_all(edit @wood, shoots, @form, supply.shade, edit rng)

  // The crop takes its part of what's left, and new blossoms are set.
  crop = fruit.bear(blossoms, supply.light, unused, season.sunlight, @form)
  blossomed = blossom.set_all(edit @wood, crop.fruits, @form)

  @age += 1
  @stored = unused - crop.total
  @total_length += grown
  @loss.make_up(grown, was_short: wanted > 0)
  @winter = Winter.after(@wood, first_new)
  proof woods.removed_wood_stays(old @wood, @wood)
  Report {
    gathered: supply.gathered,
    available,
    handed_out: grown + crop.total,
    stored: @stored,
    woke: sprouting.woken_buds(shoots),
    shoots,
    died: withered.buds,
    shed: withered.branches,
    fruits: crop.fruits,
    crop: crop.total,
    dropped: crop.dropped,
    blossomed,
  }
}

// Cuts a branch off at its start, with all that grows from it. Cutting branch 0 fells the tree.
// If the wound would have neither a dormant bud nor a living side shoot, it forms a weak new bud.
pub fn Tree.cut(edit self, id: Int) -> Removal fails Refusal {
  claim never panics
  claim succeeds == woods.is_standing(old @wood, id)
  claim if succeeds { @wood[id].fate is :cut } else { identical(self, old self) }
  claim @stored == old @stored and @age == old @age and @wood.size == old @wood.size
  claim @winter.first_new == old @winter.first_new and identical(@winter.drops, old @winter.drops)
  claim @missing() + woods.standing_length(@wood)
    == (old self).missing() + woods.standing_length(old @wood)

  // Just that limb falls. Nothing else changes, but for the new bud at a wound that needs one.
  claim if succeeds {
    every other, was in old @wood {
      heals = (old @wood)[id].origin is some(bud)
        and bud.branch == other
        and (bud.kind is :side
          or not (was.has_side_bud or cutting.has_side_shoot(old @wood, other)))
      cutting.is_left_by_cut(@wood[other], was, woods.is_in_limb(old @wood, other, id), heals)
    }
  }

  claim if succeeds {
    woods.lists_lost_branches(result.branches, old @wood, @wood)
      and woods.lists_lost_buds(result.buds, old @wood, @wood)
      and woods.lists_lost_blossoms(result.blossoms, old @wood, @wood)
  }

  check_living(@wood, id)
  removal = @cut_where(branch => branch.id == id)
  prove every other in 0..@wood.size {
    woods.is_in_limb(old @wood, other, id)
      == (woods.is_standing(old @wood, other) and not woods.is_standing(@wood, other))
  }

  removal
}

// Cuts every living branch that's chosen, as shears do along a hedge.
pub fn Tree.cut_where(edit self, is_chosen: pure fn(Branch) -> Bool) -> Removal {
  claim never panics

  // A branch falls just if it's chosen or its parent falls. Nothing else changes but the wounds
  // that need a bud.
  claim every id, was in old @wood {
    falls = was.fate is :living
      and (is_chosen(was) or (was.origin is some(bud) and @wood[bud.branch].fate is not :living))
    cutting.is_left_by_cut(@wood[id], was, falls, cutting.needs_bud(old @wood, @wood, id))
  }

  claim woods.lists_lost_branches(result.branches, old @wood, @wood)
  claim woods.lists_lost_buds(result.buds, old @wood, @wood)
  claim woods.lists_lost_blossoms(result.blossoms, old @wood, @wood)
  claim @stored == old @stored and @age == old @age and @wood.size == old @wood.size
  claim @winter.first_new == old @winter.first_new and identical(@winter.drops, old @winter.drops)
  claim @missing() + woods.standing_length(@wood)
    == (old self).missing() + woods.standing_length(old @wood)

  @winter.save_summer(@wood)
  removal = cutting.cut(edit @wood, @form, is_chosen)
  @loss.add(@wood, removal.branches)
  removal
}

// Swings a branch about its start until it points along `direction`, and all that grows from it
// swings too. It stays there until it's tied again. If a winter's ties lower a stem by 30 degrees
// or more toward level, its leader grows half as much in the next season.
pub fn Tree.tie(edit self, id: Int, direction: Point) fails Refusal {
  claim never panics except [turning.square_to]
  claim if fails { identical(self, old self) }
  claim @stored == old @stored and @age == old @age and identical(@loss, old @loss)
  claim @wood.size == old @wood.size and @winter.first_new == old @winter.first_new

  // A tie only moves wood, and only the limb that was chosen.
  claim every other, was in old @wood {
    now = @wood[other]
    identical(now, Branch { ..was, start: now.start, end: now.end, facing: now.facing })
      and (woods.is_in_limb(old @wood, other, id) or identical(now, was))
  }

  // The whole limb makes the same swing, and the tie is only refused if it can't.
  claim if woods.is_standing(old @wood, id) and turning.unit(direction) is some(unit) {
    turn = Swing.between((old @wood)[id].direction(), unit, (old @wood)[id].start)
    if succeeds {
      tying.is_swung(old @wood, @wood, id, turn) and not tying.hits_ground(old @wood, id, turn)
    } else {
      tying.hits_ground(old @wood, id, turn)
    }
  } else {
    fails
  }

  ids = @limb(id)
  toward = turning.unit(direction) else fail :no_direction
  swing = Swing.between(@wood[id].direction(), toward, @wood[id].start)
  if tying.would_bury(@wood, ids, swing) { fail :into_ground }

  @winter.save_summer(@wood)
  earlier_rise = tying.rise(@wood[id])
  tying.swing_limb(edit @wood, id, ids, swing)
  leader = tying.end_of_stem(@wood, id, ids)
  @winter.drops.get_or_insert(leader, 0.0) += earlier_rise - tying.rise(@wood[id])
}

// Takes the blossom off a branch, and changes nothing else.
pub fn Tree.thin(edit self, id: Int) fails Refusal {
  claim never panics
  claim match (old @wood).get(id) {
    none => fails :no_such_branch(_)
    some(was) if was.fate is not :living => fails :already_removed(_)
    some(was) if not was.has_blossom => fails :no_blossom(_)
    some(_) => succeeds
  }

  claim if fails { identical(self, old self) }
  claim identical(self, Tree { ..old self, wood: @wood })
  claim woods.differs_only_in_blossom(old @wood, @wood)
  claim every other, was in old @wood {
    @wood[other].has_blossom == (was.has_blossom and other != id)
  }

  check_living(@wood, id)
  if not @wood[id].has_blossom { fail :no_blossom(id) }
  @wood[id].has_blossom = false
}

// Takes the blossom off every chosen branch that has one, and returns their ids in order.
pub fn Tree.thin_where(edit self, is_chosen: pure fn(Branch) -> Bool) -> List<BranchId> {
  claim never panics
  claim identical(self, Tree { ..old self, wood: @wood })
  claim woods.differs_only_in_blossom(old @wood, @wood)
  claim every id, was in old @wood {
    @wood[id].has_blossom == (was.has_blossom and not is_chosen(was))
  }

  claim woods.lists_lost_blossoms(result, old @wood, @wood)

  blossom.take_off(edit @wood, is_chosen)
}

// Notches a branch's dormant bud, so that the next season gives it a full shoot, from the growth
// that would have been stored. A bud that couldn't grow then is refused, even if it's already
// notched. Otherwise, notching it again changes nothing.
pub fn Tree.notch(edit self, id: Int) fails Refusal {
  claim never panics
  claim match (old @wood).get(id) {
    none => fails :no_such_branch(_)
    some(was) if was.fate is not :living => fails :already_removed(_)
    some(was) if not was.has_side_bud => fails :no_dormant_bud(_)
    some(was) if was.distance >= @form.reach => fails :out_of_reach(_)
    some(_) if withering.is_due(old @wood, id, @winter.first_new) => fails :due_to_be_shed(_)
    some(was) if withering.has_outlived_bud(was, @form) and not (old self).has_waited() =>
      fails :dying_of_age(_)
    some(was) => succeeds and (not was.is_notched or identical(self, old self))
  }

  claim if fails { identical(self, old self) }

  // It changes nothing but that mark, so it's neither a wound nor a loss.
  claim @wood.size == old @wood.size and every other, was in old @wood {
    identical(
      @wood[other],
      if succeeds and other == id { Branch { ..was, is_notched: true } } else { was },
    )
  }

  claim identical(self, Tree { ..old self, wood: @wood, was_ever_notched: @was_ever_notched })

  check_living(@wood, id)
  branch = @wood[id]
  if not branch.has_side_bud { fail :no_dormant_bud(id) }
  if not sprouting.can_wake(branch, @form) { fail :out_of_reach(id) }
  if @winter.will_shed(@wood, id) { fail :due_to_be_shed(id) }
  has_waited = withering.is_waiting_seedling(@wood, @age)
  if withering.is_bud_dying(branch, @form, has_waited) { fail :dying_of_age(id) }
  @wood[id].is_notched = true
  @was_ever_notched = true
}

// Returns the ids of a branch and all that grows from it, which a cut would take or a tie move.
pub fn Tree.limb(self, id: Int) -> List<BranchId> fails Refusal {
  claim never panics
  claim succeeds == woods.is_standing(@wood, id)
  claim if succeeds {
    woods.is_rising(result)
      and every other: BranchId { result.has(other) == woods.is_in_limb(@wood, other, id) }
  }

  check_living(@wood, id)
  woods.limb(@wood, id)
}

// The length that was cut, and hasn't been made up by growth since.
internal spec fn Tree.missing(self) -> Int { @loss.length }

// Whether it has lived through a season, and is still waiting for its first shoot.
spec fn Tree.has_waited(self) -> Bool { @wood.size == 1 and @age > 0 }

// Every branch that it has ever had, each at its own id.
internal spec fn Tree.all_wood(self) -> [Branch] { @wood }

// Where the wood that grew last season starts.
internal spec fn Tree.first_new_id(self) -> Int { @winter.first_new }

// The long bare wood that last season's shoots have saved from being shed.
internal spec fn Tree.revived_wood(self) -> Set<BranchId> { @winter.revived }

// Whatever has been done this winter, that list is still right.
internal proof fn revived_wood_is_current(tree: Tree) {
  claim revival.lists_revived(tree.revived_wood(), tree.all_wood(), tree.first_new_id())

  revival.list_still_holds(
    tree.winter.revived, tree.winter.autumn, tree.wood, tree.winter.first_new,
  )
}

fn check_living(wood: [Branch], id: Int) fails Refusal {
  branch = wood.get(id) else fail :no_such_branch(id)
  if not branch.is_living() { fail :already_removed(id) }
}
