// Shares each pool of water among the apartments that it serves, or leaves it to the owner.
import ./amounts { CubicMeters, Volume }
import ./balance { Node }
import ./mistake { Mistake }
import ./pools { Apartment, Pool }
import ./settings { Rule }

pub data Charge { pool: Frozen<Pool>, share: Volume }
pub data Statement { apartment: Apartment, charges: List<Charge> }

pub type Bill {
  pub readonly main_use: Volume,
  pub readonly statements: List<Statement>,
  pub readonly owner: List<Charge>,
}
  claim statement_liters(@statements) + charge_liters(@owner) == @main_use.units

// Every apartment's shares and the owner's.
pub spec fn Bill.liters(self) -> Int { statement_liters(@statements) + charge_liters(@owner) }

// What some charges add up to. A report's totals and the invoice's shares both come from this.
pub data Totals { own_use: Volume = 0, common_use: Volume = 0, unexplained: Volume = 0 }

spec fn Totals.liters(self) -> Int { @own_use.units + @common_use.units + @unexplained.units }

pub fn Totals.of(charges: [Charge]) -> Totals {
  claim result.liters() == charge_liters(charges)

  var totals = Totals {}
  totals.add(charges)
  totals
}

pub fn Totals.add(edit self, charges: [Charge]) {
  claim @liters() == (old self).liters() + charge_liters(charges)

  for charge in charges {
    match charge.pool.source {
      :own_use => @own_use += charge.share
      :common_use => @common_use += charge.share
      :unexplained => @unexplained += charge.share
    }
  }
}

pub fn Totals.all(self) -> Volume {
  claim result.units == @liters()

  @own_use + @common_use + @unexplained
}

pub spec fn Statement.liters(self) -> Int { charge_liters(@charges) }

spec fn charge_liters(charges: [Charge]) -> Int { charges.sum(charge => charge.share.units) }

spec fn own_liters(charges: [Charge]) -> Int {
  charges.sum(charge => if charge.pool.source == :own_use { charge.share.units } else { 0 })
}

spec fn statement_liters(statements: [Statement]) -> Int {
  statements.sum(statement => charge_liters(statement.charges))
}

// Each charge on a statement is a part of a pool that serves that apartment.
spec fn has_only_due_charges(statements: [Statement]) -> Bool {
  every at, statement in statements {
    every charge in statement.charges {
      charge.pool.served.start <= at < charge.pool.served.end
        and charge.pool.rule != :owner
        and 0 <= charge.share <= charge.pool.found
    }
  }
}

// What each charge's pool says of its water, its rule and whom it serves is what the tree says.
spec fn follows_the_tree(root: Node, statements: [Statement]) -> Bool {
  every statement in statements {
    every charge in statement.charges {
      charge.pool.agrees_with(root, pools.apartments_under(root))
        and charge.pool.is_cut_in_turn(root)
    }
  }
}

// What an apartment counts for under each rule, to the liter or the hundredth of an area.
spec fn stake(rule: Rule, apartment: Apartment) -> Int {
  match rule {
    :equally => 1
    :by_use => apartment.used.units
    :by_area => apartment.area?.units else 0
    :owner => 0
  }
}

spec fn all_stakes(pool: Pool, apartments: [Apartment]) -> Int {
  if not 0 <= pool.served.start <= pool.served.end <= apartments.size { return 0 }
  apartments[pool.served.start..pool.served.end].sum(apartment => stake(pool.rule, apartment))
}

spec fn is_fair(charge: Charge, apartment: Apartment, apartments: [Apartment]) -> Bool {
  pool = charge.pool
  amounts.is_in_proportion(
    charge.share.units,
    pool.billed.units,
    stake(pool.rule, apartment),
    all_stakes(pool, apartments),
  )
}

spec fn has_only_fair_charges(statements: [Statement], apartments: [Apartment]) -> Bool {
  every statement in statements {
    every charge in statement.charges { is_fair(charge, statement.apartment, apartments) }
  }
}

// The owner pays only for a pool in which no apartment that it serves has a stake.
spec fn are_left_to_the_owner(root: Node, charges: [Charge]) -> Bool {
  apartments = pools.apartments_under(root)
  every charge in charges {
    charge.pool.agrees_with(root, apartments)
      and charge.pool.is_cut_in_turn(root)
      and all_stakes(charge.pool, apartments) == 0
      and 0 <= charge.share <= charge.pool.found
      and charge.share == charge.pool.billed
  }
}

// Each of these is a line on a statement, so a bill is never much larger than its report.
spec fn are_worth_a_line(charges: [Charge]) -> Bool {
  every charge in charges { charge.pool.source == :own_use or charge.pool.found > 0 }
}

pub fn bill(root: Node) -> Bill {
  claim if succeeds { result.main_use == root.measured }
  claim if succeeds {
    result.statements.map(statement => statement.apartment) == pools.apartments_under(root)
  }

  claim if succeeds { has_only_due_charges(result.statements) }
  claim if succeeds { follows_the_tree(root, result.statements) }
  claim if succeeds {
    has_only_fair_charges(result.statements, pools.apartments_under(root))
  }

  claim if succeeds { are_left_to_the_owner(root, result.owner) }
  claim if succeeds {
    are_worth_a_line(result.owner)
      and every statement in result.statements { are_worth_a_line(statement.charges) }
  }

  claim if fails {
    any apartment in pools.apartments_under(root) { apartment.area is none }
  }

  // I don't pay for a loss on a riser that serves only other apartments, or for a neighbor's own
  // use.
  claim if succeeds {
    every statement in result.statements {
      every charge in statement.charges {
        pools.is_not_just_for_others(root, charge.pool.meter, statement.apartment)
      }
    }
  }

  // I'm never billed more for my own use than my meter measured. I'm billed all of it if the main
  // meter covers its children, or even just the own and common use.
  claim if succeeds {
    every statement in result.statements {
      own_liters(statement.charges) <= statement.apartment.used.units
    }
  }

  claim if succeeds
      and (root.below <= root.measured or pools.leaf_liters(root) <= root.measured.units) {
    every statement in result.statements {
      own_liters(statement.charges) == statement.apartment.used.units
    }
  }

  division = pools.divide(root)
  var statements = division.apartments.map(apartment => Statement { apartment, charges: [] })
  var owner = List<Charge>()
  for done, pool in division.pools {
    invariant statement_liters(statements) + charge_liters(owner)
      == pools.billed_liters(division.pools[..done])
    invariant follows_the_tree(root, statements)
    invariant has_only_fair_charges(statements, pools.apartments_under(root))
    invariant every at, statement in statements {
      own_liters(statement.charges) == pools.own_billed_liters(division.pools[..done], at)
    }

    served = division.apartments[pool.served.start..pool.served.end]
    check_areas(pool, served)
    if pool.source != :own_use and pool.found == 0 { continue }
    if share_water(pool, served) is some(shares) {
      add_charges(edit statements, Frozen.of(pool), shares)
    } else {
      owner.push(Charge { pool: Frozen.of(pool), share: pool.billed })
    }
  }

  prove every at, statement in statements {
    every charge in statement.charges {
      pools.is_not_just_for_others(root, charge.pool.meter, statement.apartment)
    }
  } by {
    pools.serves_no_outsider(root, charge.pool, at)
  }

  Bill { main_use: root.measured, statements, owner }
}

spec fn are_due(pool: Pool, shares: [CubicMeters]) -> Bool {
  pool.rule != :owner
    and shares.size == pool.served.end - pool.served.start
    and every share in shares { 0 <= share <= pool.found }
}

fn add_charges(edit statements: List<Statement>, pool: Frozen<Pool>, shares: [CubicMeters]) {
  claim statements.map(each => each.apartment) == (old statements).map(each => each.apartment)
  claim statement_liters(statements)
    == statement_liters(old statements) + shares.sum(share => share.units)
  claim if has_only_due_charges(old statements) and are_due(pool, shares) {
    has_only_due_charges(statements)
  }

  claim every at, statement in statements {
    every charge in statement.charges {
      (old statements)[at].charges.has(charge)
        or (charge.pool == pool and shares.get(at - pool.served.start) == CubicMeters(charge.share))
    }
  }

  claim every at, statement in statements {
    added = if pool.source == :own_use {
      shares.get(at - pool.served.start)?.units else 0
    } else {
      0
    }

    own_liters(statement.charges) == own_liters((old statements)[at].charges) + added
  }

  for offset, share in shares {
    statements[pool.served.start + offset].charges.push(Charge { pool, share })
  }
}

fn check_areas(pool: Pool, served: [Apartment]) {
  claim fails == (pool.rule == :by_area and served.any(apartment => apartment.area is none))

  if pool.rule != :by_area { return }
  apartment = served.first_where(each => each.area is none) else return
  fail Mistake {
    line: apartment.line,
    message: "{apartment.name} needs an area, since {pool.meter} is shared by area",
  }
}

// Returns none if the rule gives no apartment any weight, which leaves the water to the owner.
fn share_water(pool: Pool, served: [Apartment]) -> List<CubicMeters>? {
  claim if result is some(shares) {
    shares.size == served.size
      and shares.sum(share => share.units) == pool.billed.units
      and pool.rule != :owner
      and every share in shares { 0 <= share <= pool.billed }
  }

  spec stakes = served.sum(apartment => stake(pool.rule, apartment))
  claim (result is none) == (stakes == 0)
  claim if result is some(shares) {
    every at, share in shares {
      amounts.is_in_proportion(share.units, pool.billed.units, stake(pool.rule, served[at]), stakes)
    }
  }

  weights = served.map(apartment => weight(pool.rule, apartment))
  CubicMeters(pool.billed).split_by_weights(weights)
}

fn weight(rule: Rule, apartment: Apartment) -> Int {
  match rule {
    :equally => 1
    :by_use => apartment.used.units
    :by_area => apartment.area?.units else panic("the areas were checked")
    :owner => 0
  }
}
