// Draws what agreement.tests sends. Nothing here looks at a reply.
import random { Rng }
import ./model {
  Asked, Demand, Extra, Item, Model, Office, Place, Sample, Seat, Site, Slot, Sort, Waiver,
  allowed_by, chains, countries, record_ids,
}

// Most of a run's rules are about the field in `focus`, so that they meet.
pub data Draws { rng: Rng, focus: Slot }

pub fn Draws.new(seed: u64) -> Draws {
  var draws = Draws { rng: random.new(seed), focus: :room_size }
  draws.focus = draws.pick(Slot.all)
  draws
}

pub fn Draws.pick<T: Copy>(edit self, options: [T]) -> T {
  @rng.choice(options) else panic("there's always an option")
}

pub fn Draws.maybe<T: Copy>(edit self, chance: F64, options: [T]) -> T? {
  if @rng.chance(chance) { @rng.choice(options) } else { none }
}

pub fn Draws.slot(edit self) -> Slot { @maybe(0.4, Slot.all) else @focus }

// Most of what's drawn suits the field and narrows the group's rules, so that it's accepted.
pub fn Draws.asked(edit self, model: Model, office: Office, slot: Slot) -> Asked {
  inherited = if office is :group { none } else { model.sort_from(:group, slot) }
  usual = inherited else slot.usual
  sort = @maybe(0.15, Sort.all) else @maybe(if inherited is none { 0.95 } else { 0.1 }, [usual])
  var pool = (sort else usual).samples()
  if inherited is not none and @rng.chance(0.8) { pool = allowed_by(model.own(:group, slot)) }
  if @rng.chance(0.04) { pool = Sample.all.filter(_ => true) }

  numbers = pool.filter(sample => Sort.decimal.samples().has(sample))
  share = if office is :group { 0.8 } else { 0.5 }
  Asked {
    sort,
    required: @maybe(0.6, [true, true, true, true, false]),
    min: @maybe(0.3, numbers),
    max: @maybe(0.3, numbers),
    choices: if @rng.chance(0.35) { some(pool.filter(_ => @rng.chance(share))) } else { none },
    fixed: @maybe(0.15, pool),
  }
}

// The same demands, with bounds that may be looser and a list that may be longer.
pub fn Draws.looser(edit self, former: Asked, slot: Slot) -> Asked {
  pool = (former.sort else slot.usual).samples()
  numbers = Sort.decimal.samples()
  Asked {
    ..former,
    min: former.min.map(least => @pick(numbers.filter(n => Int(n) <= Int(least)))),
    max: former.max.map(most => @pick(numbers.filter(n => Int(n) >= Int(most)))),
    choices: former.choices.map(listed => {
      Sample.all.filter(sample => listed.has(sample) or (pool.has(sample) and @rng.chance(0.5)))
    }),
  }
}

// Another list of this sort, which keeps most of what's `listed`.
pub fn Draws.other_list(edit self, listed: [Sample], sort: Sort) -> List<Sample> {
  sort.samples().filter(sample => @rng.chance(if listed.has(sample) { 0.9 } else { 0.5 }))
}

// Most allowances suit their rule.
fn Draws.allowance(edit self, aspect: Str, slot: Slot) -> Extra? {
  is_stray = @rng.chance(0.06)
  if not is_stray and (aspect is "kind" | "required" or @rng.chance(0.3)) { return none }
  if (aspect is "min" | "max") != (is_stray and @rng.chance(0.5)) {
    return :one(@maybe(0.05, Sample.all) else @pick(Sort.decimal.samples()))
  }

  pool = (@maybe(0.1, Sort.all) else slot.usual).samples()
  sure = @pick(pool)
  :several(pool.filter(sample => sample == sure or @rng.chance(0.3)))
}

fn Draws.records(edit self) -> List<Text>? {
  sure = try @maybe(0.35, record_ids)
  record_ids.filter(id => id == sure or @rng.chance(0.3))
}

// A waiver that's sent with a rule.
pub data Exemption {
  hotel: Site,
  restriction: Text,
  allow: Extra? = none,
  records: List<Text>? = none,
}

pub fn Draws.exemptions(
  edit self,
  wanted: [Demand],
  slot: Slot,
  are_whole: Bool,
) -> List<Exemption> {
  var drawn = List<Exemption>()
  waivable = wanted.map(rule => rule.aspect).filter(aspect => aspect != "kind")
  while @rng.chance(0.35) {
    stray = @maybe(0.08, [Text("kind"), "min"])
    restriction = (stray else @rng.choice(waivable)) else break
    var exemption = Exemption { hotel: @pick(Site.all), restriction }
    if not are_whole and @rng.chance(0.6) {
      exemption.allow = @allowance(restriction, slot)
      exemption.records = @records()
    }

    drawn.push(exemption)
  }

  drawn
}

// Some of these replace a waiver.
pub fn Draws.waiver(edit self, model: Model) -> Waiver? {
  former = @maybe(0.35, model.waivers)
  site = former?.site else @pick(Site.all)
  rule = try (former?.rule else @rng.choice(model.demands))
  Waiver { site, rule, allow: @allowance(rule.aspect, rule.slot), records: @records() }
}

pub fn Draws.place(edit self) -> Place {
  Place { chain: @maybe(0.85, chains), country: @pick(countries) }
}

// Most of its values meet the hotel's rules.
pub fn Draws.item(edit self, model: Model) -> Item {
  (site, record_type) = (@pick(Site.all), @slot().record_type)
  var item = Item { site, record_type, id: @pick(record_ids), values: Map() }
  for slot in Slot.all.filter(slot => slot.record_type == record_type) {
    is_defined = model.demands.any(rule => rule.slot == slot)
    fitting =
      @maybe(if is_defined { 0.8 } else { 0.0 }, allowed_by(model.binding(site, slot, item.id)))
    item.values[slot] = (fitting else @maybe(0.3, Sample.all)) else continue
  }

  item
}

pub fn Draws.seat(edit self, site: Site) -> Seat {
  @maybe(0.6, (chains + countries).map(office => Seat.office(office))) else :hotel(site)
}
