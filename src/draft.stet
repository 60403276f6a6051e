// Gathers what the uses of rows ask for, and makes a plan if they agree.
//
// One piece of text can serve several uses, as a constant or a helper's subscript does. So each use
// makes a wish for it, if only that it stays as it is.
import ./concern { Concern }
import ./patch { Edit }
import ./steps { StepId }

// `site` is the step whose text is edited, and `use` is the one that needs it.
pub data Wish {
  site: StepId,
  use: StepId,
  edits: List<Edit> = [],
  columns: List<Text> = [],
  is_length: Bool = false,
}

pub type Plan {
  pub readonly changes: List<Wish>,
  pub readonly concerns: List<(StepId, Concern)>,
  pub readonly asked: ProofOnly<List<Wish>>,
}
  // Every edit that a use asked for is made.
  claim every wish in @asked {
    wish.edits.is_empty()
      or any change in @changes { change.site == wish.site and change.edits == wish.edits }
  }
  // No site gets an edit that one of its uses didn't ask for, so one that any use kept gets none.
  claim every wish in @asked {
    every change in @changes { change.site != wish.site or change.edits == wish.edits }
  }
  claim every change in @changes { not change.edits.is_empty() and @asked.has(change) }

pub type Draft {
  pub readonly held: Set<StepId>,  // the sites that have to stay as they are
  pub readonly asked: ProofOnly<List<Wish>> = proof_only([]),
  pub readonly concerns: List<(StepId, Concern)> = [],
  pub readonly disputed: Set<StepId> = Set(),
  first_wishes: Map<StepId, Wish> = Map(),
  reported: Set<StepId> = Set(),
}
  claim every site, wish in @first_wishes { wish.site == site and @asked.has(wish) }
  claim every wish in @asked {
    @first_wishes.get(wish.site) is some(first)
      and (first.edits == wish.edits or @disputed.has(wish.site))
  }
  // Nothing that's been asked for or reported is ever dropped.
  claim every method {
    (old @asked).is_prefix_of(@asked) and (old @concerns).is_prefix_of(@concerns)
  }

pub fn Draft.new(take held: Set<StepId>) -> Draft { Draft { held } }

pub spec fn Draft.keeps(self, site: StepId) -> Bool { @asked.has(Wish { site, use: site }) }

pub spec fn Draft.reports(self, use: StepId) -> Bool {
  any concern in @concerns { concern.0 == use }
}

pub fn Draft.has_reported(self, use: StepId) -> Bool { @reported.has(use) }

pub fn Draft.report(edit self, use: StepId, take concern: Concern) {
  claim @concerns == old @concerns + [(use, old concern)]

  @concerns.push((use, concern))
  @reported.add(use)
}

pub fn Draft.keep(edit self, site: StepId) {
  claim @keeps(site)
  claim @concerns == old @concerns

  @record(Wish { site, use: site })
}

fn Draft.record(edit self, take wish: Wish) {
  claim @asked == old @asked + [old wish]
  claim @concerns == old @concerns

  @asked = proof_only(@asked + [wish])
  if @first_wishes.get(wish.site) is some(earlier) {
    if earlier.edits != wish.edits { @disputed.add(wish.site) }
  } else {
    @first_wishes[wish.site] = wish
  }
}

// Makes all of a use's wishes, or else reports it and makes none.
pub fn Draft.propose(edit self, use: StepId, wishes: [Wish]) -> Bool {
  claim result == every wish in wishes { wish.edits.is_empty() or not (old @held).has(wish.site) }
  claim if result { @asked == old @asked + wishes and @concerns == old @concerns }
  claim if not result {
    @reports(use) and every wish in wishes { @keeps(wish.site) }
  }

  if wishes.first_where(wish => not wish.edits.is_empty() and @held.has(wish.site))
      is some(refused) {
    @report(use, :shared_text(refused.columns))
    for wish in wishes { @keep(wish.site) }
    return false
  }

  for wish in wishes { @record(wish) }
  true
}

// Returns none if two uses want different things of one site.
pub fn Draft.plan(self) -> Plan? {
  claim (result is none) == (@disputed.size > 0)
  claim if result is some(plan) { plan.asked == @asked and plan.concerns == @concerns }

  if not @disputed.is_empty() { return none }
  changes = @first_wishes.values().filter(wish => not wish.edits.is_empty())
  Plan { changes, concerns: @concerns, asked: proof_only(@asked) }
}
