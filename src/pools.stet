// Divides the main meter's use into pools: one for each meter's water that no child accounts for.
part proofs/pools

import ./amounts { Area, CubicMeters, Volume }
import ./balance { Node }
import ./readings { Basis }
import ./settings { Rule }

pub data Apartment { line: Int, name: Text, area: Area?, basis: Frozen<Basis>, used: Volume }

// The apartments at or below a node, in the outline's order.
pub spec fn apartments_under(node: Node) -> [Apartment] {
  if node.kind == :meter {
    return node.children.flat_map(child => apartments_under(child))
  }

  [
    Apartment {
      line: node.line,
      name: node.name,
      area: node.area,
      basis: node.basis,
      used: node.measured,
    },
  ]
}

// A run of apartments, by their positions in the outline's order.
pub data Span { start: Int, end: Int }

pub type Source = own_use | common_use | unexplained

pub data Pool {
  meter: Text,
  source: Source,
  rule: Rule,
  served: Span,
  rests_on_estimate: Bool,
  found: Volume,   // what the meters show
  billed: Volume,  // what's left of that once it has been cut to fit the main meter
}

pub fn Pool.is_cut(self) -> Bool { @billed < @found }

pub data Division { apartments: List<Apartment>, pools: List<Pool> }

pub spec fn billed_liters(pools: [Pool]) -> Int { pools.sum(pool => pool.billed.units) }

spec fn found_liters(pools: [Pool]) -> Int { pools.sum(pool => pool.found.units) }

// What the meters with no children measured, which is all the own and common use.
pub spec fn leaf_liters(node: Node) -> Int {
  if node.children.size == 0 { return node.measured.units }
  node.children.sum(child => leaf_liters(child))
}

// No unexplained water is billed unless the main meter covers all the own and common use, and then
// that use is billed in full.
pub spec fn Pool.is_cut_in_turn(self, root: Node) -> Bool {
  if root.below <= root.measured { return @billed == @found }
  if leaf_liters(root) <= root.measured.units {
    return @source == :unexplained or @billed == @found
  }

  @source != :unexplained or @billed == 0
}

pub spec fn Pool.is_own_use_of(self, at: Int) -> Bool {
  @source == :own_use and @served.start == at
}

pub spec fn own_billed_liters(pools: [Pool], at: Int) -> Int {
  pools.sum(pool => if pool.is_own_use_of(at) { pool.billed.units } else { 0 })
}

spec fn own_found_liters(pools: [Pool], at: Int) -> Int {
  pools.sum(pool => if pool.is_own_use_of(at) { pool.found.units } else { 0 })
}

spec fn keeps_own_use_apart(pools: [Pool]) -> Bool {
  every pool in pools {
    if pool.source == :own_use {
      pool.rule == :equally and pool.served.end == pool.served.start + 1
    }
  }
}

// Whether a pool is this meter's: the water that its children don't account for, under its rule.
spec fn is_pool_of(node: Node, pool: Pool) -> Bool {
  pool.meter == node.name
    and pool.found.units == max(node.measured.units - node.below.units, 0)
    and pool.rests_on_estimate == (node.basis.is_estimated or node.has_estimates_below)
    and match pool.source {
      :own_use => node.kind == :apartment and pool.rule == :equally
      :common_use =>
        node.kind == :meter and node.children.size == 0 and pool.rule == node.policy.rule
      :unexplained => node.children.size > 0 and pool.rule == node.policy.rule
    }
}

// Whether a pool is this meter's, or comes from one of its branches that have no apartments.
spec fn falls_to(node: Node, pool: Pool) -> Bool {
  is_pool_of(node, pool)
    or any child in node.children { child.apartment_count == 0 and falls_to(child, pool) }
}

// Whether the tree says that just these apartments share a pool. This never reads `pool.served`.
spec fn is_shared_among(node: Node, pool: Pool, apartments: [Apartment]) -> Bool {
  (falls_to(node, pool) and apartments == apartments_under(node)) or any child in node.children {
    child.apartment_count > 0 and is_shared_among(child, pool, apartments)
  }
}

spec fn Pool.unbilled(self) -> Pool { Pool { ..self, billed: 0 } }

// Whether the pool is in the tree, and its span picks out the apartments that the tree says.
pub spec fn Pool.agrees_with(self, root: Node, apartments: [Apartment]) -> Bool {
  0 <= @served.start <= @served.end <= apartments.size
    and is_shared_among(root, @unbilled(), apartments[@served.start..@served.end])
}

// Whether there's a way down to the meter with this name on which every meter, that one included,
// has either this apartment under it or none at all.
pub spec fn is_not_just_for_others(node: Node, meter: Text, apartment: Apartment) -> Bool {
  (apartments_under(node).size == 0 or apartments_under(node).has(apartment))
    and (node.name == meter
      or any child in node.children { is_not_just_for_others(child, meter, apartment) })
}

pub fn divide(root: Node) -> Division {
  claim result.apartments == apartments_under(root)
  claim every pool in result.pools { pool.agrees_with(root, result.apartments) }
  claim billed_liters(result.pools) == root.measured.units
  claim every pool in result.pools { pool.billed <= pool.found }

  // Nothing is cut unless the main meter measured less than its children. Own and common use are
  // cut only once no unexplained water is left to cut.
  claim every pool in result.pools { pool.is_cut_in_turn(root) }

  // Each apartment's use is in the pools just once, and in full if the main meter covers the
  // leaves.
  claim keeps_own_use_apart(result.pools)
  claim every at, apartment in result.apartments {
    own_billed_liters(result.pools, at) <= apartment.used.units
  }

  claim if leaf_liters(root) <= root.measured.units or root.below <= root.measured {
    every at, apartment in result.apartments {
      own_billed_liters(result.pools, at) == apartment.used.units
    }
  }

  var found = Found {}
  found.add(root, Span { start: 0, end: 0 })
  proof apartments_are_counted(root)
  prove every pool in found.metered { pool.agrees_with(root, found.apartments) }
  prove every pool in found.unexplained { pool.agrees_with(root, found.apartments) }

  // Water that a meter saw has the first call on the main meter's use.
  metered = cut_to_fit(found.metered, root.measured)
  unexplained = cut_to_fit(found.unexplained, root.measured - metered.sum(pool => pool.billed))
  prove every at: Int { own_billed_liters(unexplained, at) == 0 }
  prove every at: Int {
    own_billed_liters(metered, at) <= own_found_liters(found.metered, at)
  }

  Division { apartments: found.apartments, pools: metered + unexplained }
}

type Found {
  apartments: List<Apartment> = [],
  metered: List<Pool> = [],
  unexplained: List<Pool> = [],
}
  claim every pool in @metered { pool.source != :unexplained }
  claim every pool in @unexplained { pool.source == :unexplained }
  claim keeps_own_use_apart(@metered)
  claim every at: Int {
    own_found_liters(@metered, at) == (@apartments.get(at)?.used.units else 0)
  }

spec fn Found.liters(self) -> Int { found_liters(@metered) + found_liters(@unexplained) }

spec fn Found.has(self, pool: Pool) -> Bool { @metered.has(pool) or @unexplained.has(pool) }

// A meter with no apartments below it, such as a garden tap, serves those that its parent serves.
fn Found.add(edit self, node: Node, parent_serves: Span) {
  claim @liters() == (old self).liters() + node.consumption().units
  claim found_liters(@metered) == found_liters(old @metered) + leaf_liters(node)
  claim @apartments == old @apartments + apartments_under(node)
  claim every added: Pool {
    if @has(added) and not (old self).has(added) {
      if node.apartment_count > 0 {
        added.agrees_with(node, @apartments)
      } else {
        falls_to(node, added.unbilled()) and added.served == parent_serves
      }
    }
  }

  start = @apartments.size
  served = if node.apartment_count > 0 {
    Span { start, end: start + node.apartment_count }
  } else {
    parent_serves
  }

  if node.kind == :apartment {
    @apartments.push(Apartment {
      line: node.line,
      name: node.name,
      area: node.area,
      basis: node.basis,
      used: node.measured,
    })
  }

  // An apartment's own pool serves it alone, so an equal share of that is the whole.
  source = source_of(node)
  pool = Pool {
    meter: node.name,
    source,
    rule: if source == :own_use { :equally } else { node.policy.rule },
    served,
    rests_on_estimate: node.rests_on_estimate(),
    found: node.unaccounted(),
    billed: 0,
  }

  if source == :unexplained { @unexplained.push(pool) } else { @metered.push(pool) }
  for at, child in node.children {
    invariant @liters()
      == (old self).liters()
        + node.unaccounted().units
        + node.children[..at].sum(done => done.consumption().units)
    invariant found_liters(@metered)
      == found_liters(old @metered)
        + (if node.children.is_empty() { node.measured.units } else { 0 })
        + node.children[..at].sum(done => leaf_liters(done))
    invariant if node.kind == :meter {
      @apartments == old @apartments + node.children[..at].flat_map(done => apartments_under(done))
    } else {
      @apartments == old @apartments + apartments_under(node)
    }

    invariant every added: Pool {
      if @has(added) and not (old self).has(added) {
        (falls_to(node, added.unbilled()) and added.served == served)
          or (node.apartment_count > 0 and added.agrees_with(node, @apartments))
      }
    }

    @add(child, served)
  }

  proof apartments_are_counted(node)
}

fn source_of(node: Node) -> Source {
  match node.kind {
    :apartment => :own_use
    :meter => if node.children.is_empty() { :common_use } else { :unexplained }
  }
}

// Bills the pools in full if they fit in the limit, and otherwise in proportion.
fn cut_to_fit(pools: [Pool], limit: Volume) -> List<Pool> {
  claim result.size == pools.size
  claim every at, pool in result { pool == Pool { ..pools[at], billed: pool.billed } }
  claim billed_liters(result) == min(found_liters(pools), limit.units)
  claim every pool in result { pool.billed <= pool.found }
  claim if found_liters(pools) <= limit.units {
    every pool in result { pool.billed == pool.found }
  }

  claim if found_liters(pools) > limit.units {
    every pool in result {
      amounts.is_in_proportion(
        pool.billed.units,
        limit.units,
        pool.found.units,
        found_liters(pools),
      )
    }
  }

  if pools.sum(pool => pool.found) <= limit {
    return pools.map(pool => Pool { ..pool, billed: pool.found })
  }

  parts = CubicMeters(limit).split_by_weights(pools.map(pool => pool.found.units))
    else panic("pools that are over the limit hold some water")
  List.filled_by(pools.size, at => Pool { ..pools[at], billed: parts[at] })
}
