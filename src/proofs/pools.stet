// Lemmas about which apartments are below a meter.
part of pools

proof fn apartments_are_counted(node: Node) {
  claim apartments_under(node).size == node.apartment_count

  prove every child in node.children { apartments_under(child).size == child.apartment_count } by {
    apartments_are_counted(child)
  }

  counts_add_up(node.children)
}

proof fn counts_add_up(nodes: [Node]) {
  require every node in nodes { apartments_under(node).size == node.apartment_count }
  claim nodes.flat_map(node => apartments_under(node)).size
    == nodes.sum(node => node.apartment_count)
}

proof fn empty_branches_are_for_all(node: Node, pool: Pool, apartment: Apartment) {
  require falls_to(node, pool)
  require node.apartment_count == 0 or apartments_under(node).has(apartment)
  claim is_not_just_for_others(node, pool.meter, apartment)

  apartments_are_counted(node)
  prove every child in node.children {
    if child.apartment_count == 0 and falls_to(child, pool) {
      is_not_just_for_others(child, pool.meter, apartment)
    }
  } by {
    empty_branches_are_for_all(child, pool, apartment)
  }
}

proof fn sharers_are_below(node: Node, pool: Pool, sharers: [Apartment], apartment: Apartment) {
  require is_shared_among(node, pool, sharers), sharers.has(apartment)
  claim apartments_under(node).has(apartment)
  claim is_not_just_for_others(node, pool.meter, apartment)

  if falls_to(node, pool) and sharers == apartments_under(node) {
    empty_branches_are_for_all(node, pool, apartment)
  }

  prove every child in node.children {
    if is_shared_among(child, pool, sharers) {
      apartments_under(child).has(apartment)
        and is_not_just_for_others(child, pool.meter, apartment)
    }
  } by {
    sharers_are_below(child, pool, sharers, apartment)
  }
}

pub proof fn serves_no_outsider(root: Node, pool: Pool, at: Int) {
  require pool.agrees_with(root, apartments_under(root)), pool.served.start <= at < pool.served.end
  claim is_not_just_for_others(root, pool.meter, apartments_under(root)[at])

  all = apartments_under(root)
  sharers = all[pool.served.start..pool.served.end]
  sharers_are_below(root, pool.unbilled(), sharers, all[at])
}
