// Compares each meter with its children over one period, from the leaves upward.
import ./amounts { Area, CubicMeters, Percent, Volume }
import ./mistake { Mistake }
import ./outline { Block }
import ./readings { Basis, NotRead, Period, Window }
import ./settings { Rule }
import ./syntax { Kind }

// A meter that doesn't give one of these takes its parent's.
pub data Policy { rule: Rule = :owner, tolerance: Percent = 10, window: Window = 0 }

pub type Node {
  pub readonly line: Int,
  pub readonly kind: Kind,
  pub readonly name: Text,
  pub readonly area: Area?,
  pub readonly policy: Policy,
  pub readonly basis: Frozen<Basis>,
  pub readonly measured: Volume,
  pub readonly below: Volume,
  pub readonly children: List<Node>,
  pub readonly apartment_count: Int,  // at or below this node
  pub readonly has_estimates_below: Bool,
}
  claim @has_estimates_below
    == @children.any(child => child.basis.is_estimated or child.has_estimates_below)
  claim @below.units == @children.sum(child => child.consumption().units)
  claim @apartment_count >= 0
  claim match @kind {
    :apartment => @children.is_empty() and @apartment_count == 1
    :meter => @apartment_count == @children.sum(child => child.apartment_count)
  }

// The water that passed this point, as far as the meters show. A meter that's stuck counts as what
// its children used, or its parent would take their water for a loss and bill it again.
pub fn Node.consumption(self) -> Volume {
  claim result == if @measured < @below { @below } else { @measured }

  max(@measured, @below)
}

// The water that no child accounts for. For a meter with no children, that's all of it.
pub fn Node.unaccounted(self) -> Volume { @consumption() - @below }

// Whether this meter is estimated, or any meter under it is.
pub fn Node.rests_on_estimate(self) -> Bool { @basis.is_estimated or @has_estimates_below }

pub type Flag = less_than_children(Volume) | suspicious_loss(Volume)

pub fn Node.flag(self) -> Flag? {
  // A parent that measured less than its children is never passed over.
  claim if @measured.units < @children.sum(child => child.measured.units) {
    result is some(:less_than_children(_))
  }

  spec loss = @measured.units - @below.units
  claim match result {
    some(:less_than_children(water)) => loss < 0 and water.units == -loss
    some(:suspicious_loss(water)) => water.units == loss and @is_over_tolerance(loss)
    none => loss >= 0 and not @is_over_tolerance(loss)
  }

  if @measured < @below { return :less_than_children(@below - @measured) }
  if @children.is_empty() { return none }
  allowed = CubicMeters(@measured).mul_div(@policy.tolerance.units, 10_000, :floor)
    else panic("a tolerance is at most the whole")
  if @unaccounted() > allowed { :suspicious_loss(@unaccounted()) } else { none }
}

// A tolerance's units are hundredths of a percent. What a leaf measures is use, and not a loss.
spec fn Node.is_over_tolerance(self, liters: Int) -> Bool {
  @children.size > 0 and liters * 10_000 > @policy.tolerance.units * @measured.units
}

// Whether this tree has the outline's meters, each in its place, with the use that its own readings
// show, and with its own settings or else those of the meter above it.
pub spec fn Node.is_measure_of(self, block: Block, period: Period, inherited: Policy) -> Bool {
  @line == block.line
    and @kind == block.kind
    and @name == block.name
    and @area == block.area
    and @policy.rule == (block.rule else inherited.rule)
    and @policy.tolerance == (block.tolerance else inherited.tolerance)
    and @policy.window == (block.window else inherited.window)
    and block.history.counts(
      period,
      if block.is_main { 0 } else { @policy.window },
      @measured.units,
    )
    and (@basis.is_estimated or block.history.shows(@basis.days, @measured.units))
    and @children.size == block.children.size
    and every at, child in @children { child.is_measure_of(block.children[at], period, @policy) }
}

// A meter inherits its parent's policy, and the main meter the defaults.
pub fn measure(block: Block, period: Period, inherited: Policy = Policy {}) -> Node {
  claim if succeeds { result.is_measure_of(block, period, inherited) }

  policy = Policy {
    rule: block.rule else inherited.rule,
    tolerance: block.tolerance else inherited.tolerance,
    window: block.window else inherited.window,
  }

  // The main meter hands its window down, but needs both exact days itself.
  window: Window = if block.is_main { 0 } else { policy.window }
  usage = block.history.usage(period, window) catch e {
    fail Mistake { line: block.line, message: not_read_message(block.name, window, e) }
  }

  var children = List<Node>(), below: Volume = 0
  for child_block in block.children {
    child = measure(child_block, period, policy)
    below = CubicMeters(below).checked_add(child.consumption()) else fail Mistake {
      line: block.line,
      message: "the use below {block.name} is too large to add up",
    }

    children.push(child)
  }

  apartment_count = match block.kind {
    :apartment => 1
    :meter => children.sum(child => child.apartment_count)
  }

  has_estimates_below = children.any(child => child.rests_on_estimate())
  Node {
    line: block.line,
    kind: block.kind,
    name: block.name,
    area: block.area,
    policy,
    basis: Frozen.of(usage.basis),
    measured: usage.water,
    below,
    children,
    apartment_count,
    has_estimates_below,
  }
}

fn not_read_message(name: Str, window: Window, reason: NotRead) -> Text {
  match reason {
    :no_entry_near(date) if window == 0 => "{name} has no reading on {date}"
    :no_entry_near(date) =>
      "{name} has no reading within {window.with_noun("day", "days")} of {date}"
    :one_entry_for_both(date) =>
      "{name} has the same entry, of {date}, nearest to both ends of the period"
  }
}
