// Puts a refusal into words.
import ./fraction { Fraction }
import ./limit { limit_passed }
import ./lost { LostGear }
import ./motion { Jam, Undriven }
import ./need { Need }
import ./phrases { comparison, teeth_text }
import ./product { Dependence, Product }
import ./rate { Rate }
import ./refusal { NotWhole, NothingFits, RingConflict }
import ./train { Mesh, Train, Wanted }
import ./wording {
  is_limit_text, is_need_clause, is_rate_clause, is_shortfall, names_on_side, what_is_needed,
}

const ring_purpose = "a ring to turn"

pub fn undriven_text(refusal: Undriven) -> Text {
  "no meshes join the arbor {refusal.arbor} to the driven one"
}

pub fn jam_text(refusal: Jam) -> Text {
  Mesh { first, second } = refusal.mesh
  "the train jams: {first.name} and {second.name} close a ring of gears that can't all turn"
}

pub fn not_whole_text(train: Train, refusal: NotWhole) -> Text {
  proved require train.has_lone_count()

  purpose: Text = if refusal.is_for_ring { " for {ring_purpose}" } else { "" }
  no_fit_text("{lone_gear_name(train)} would need {teeth_text(refusal.teeth)}{purpose}")
}

pub fn ring_conflict_text(train: Train, refusal: RingConflict) -> Text {
  proved require train.has_lone_count()

  (gear, teeth) = (lone_gear_name(train), teeth_text(Fraction.whole(refusal.count)))
  no_fit_text(
    "{gear} is in a ring that needs it to have {teeth}, which doesn't give the rate wanted"
  )
}

// Says what the lost counts would have to make for each rate wanted, and then for the rings.
pub fn shortfall_text(train: Train, refusal: NothingFits) -> Text {
  proved require refusal.conditions.are_sized_for(train)
  claim is_shortfall(result, train, refusal)

  gears = train.lost_gears
  var clauses = List<Text>()
  for index, wanted in train.wanted {
    clauses.push(rate_clause(gears, wanted, refusal.conditions.rates[index]))
  }

  for need in refusal.conditions.rings { clauses.push(need_clause(gears, need, ring_purpose)) }

  no_fit_text(clauses.join("; "))
}

fn no_fit_text(reason: Str) -> Text { "no whole number fits: {reason}" }

fn lone_gear_name(train: Train) -> Str {
  proved require train.has_lone_count()

  train.lost_gears[0].name
}

fn rate_clause(gears: [LostGear], wanted: Wanted, rate: Rate) -> Text {
  proved require rate.gear_count() == gears.size
  claim is_rate_clause(result, gears, wanted, rate)

  if rate.product.is_one() { return "the {comparison(wanted, rate.scale)}" }
  need = rate.need(wanted.per_hour).upright()
  need_clause(gears, need, "the {wanted.subject.rate_name()}")
}

fn need_clause(gears: [LostGear], need: Need, purpose: Str) -> Text {
  proved require need.gear_count() == gears.size
  claim is_need_clause(result, gears, need, purpose)

  "{need_text(gears, need)} for {purpose}{limit_text(gears, need)}"
}

// It's empty unless the need is beyond the ranges.
fn limit_text(gears: [LostGear], need: Need) -> Text {
  proved require need.gear_count() == gears.size
  claim is_limit_text(result, gears, need)

  is_one_gear = need.product.dependences.count(dependence => dependence is not :fixed) == 1
  ranges_allow = if is_one_gear { "its range allows" } else { "the ranges allow" }
  if limit_passed(need, gears, :most) is some(most) {
    return ", but {ranges_allow} no more than {most}"
  }

  if limit_passed(need, gears, :least) is some(least) {
    return ", but {ranges_allow} no less than {least}"
  }

  ""
}

fn need_text(gears: [LostGear], need: Need) -> Text {
  proved require need.gear_count() == gears.size
  claim result == what_is_needed(gears, need)

  above = gear_names(gears, need.product, :proportional)
  below = gear_names(gears, need.product, :inverse)
  if above.size == 1 and below.is_empty() {
    return "{above[0]} would need {teeth_text(need.value)}"
  }

  bottom: Text = match below {
    [] => ""
    [only] => " / {only}"
    else => " / ({below.join(" * ")})"
  }

  "{above.join(" * ")}{bottom} would need to be {need.value}"
}

fn gear_names(gears: [LostGear], product: Product, side: Dependence) -> List<Text> {
  proved require product.gear_count() == gears.size
  claim result == names_on_side(gears, product, side, gears.size)

  var names = List<Text>()
  for index, gear in gears {
    if product.dependences[index] == side { names.push(gear.name) }
  }

  names
}
