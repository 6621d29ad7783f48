// The latest revision that has been announced of each feed's figures for each date.
import bytes { Bytes }
import time { Date }

pub type Revision = Int where it >= 0, "can't be negative"

// One feed's figures for one business date.
pub data Source { feed: Text, date: Date }

// One revision of those figures.
pub data Input { source: Source, revision: Revision }

// Takes back a revision that was announced by mistake, and puts a lower one in its place.
pub data Withdrawal { source: Source, wrong: Revision, right: Revision }

pub fn Withdrawal.wrong_input(self) -> Input { Input { source: @source, revision: @wrong } }
pub fn Withdrawal.right_input(self) -> Input { Input { source: @source, revision: @right } }

pub Source is Bytes
pub Input is Bytes
pub Withdrawal is Bytes

pub Source is Shown {
  fn text(self) -> Text { "{@feed} {@date}" }
}

pub Input is Shown {
  fn text(self) -> Text { "{@source} revision {@revision}" }
}

pub type Revisions {
  pub readonly latest: Map<Source, Revision> = Map(),
  pub readonly last_date: Date? = none,  // The latest date that any feed has arrived for.
  pub readonly withdrawn: Map<Input, Revision> = Map(),  // Each has the revision that replaced it.
}
  claim every input, _ in @withdrawn {
    @latest.get(input.source) is some(revision) and revision != input.revision
  }
  claim every source, _ in @latest { @last_date is some(last) and source.date <= last }

pub fn Revisions.new() -> Revisions { Revisions {} }

// Returns false for a revision that has been withdrawn, or that's no higher than the latest.
pub fn Revisions.is_new(self, input: Input) -> Bool {
  known = @latest.get(input.source) else return true
  input.revision > known and not @withdrawn.has(input)
}

pub fn Revisions.record(edit self, input: Input) {
  require @is_new(input)

  @latest[input.source] = input.revision
  date = input.source.date
  if not (@last_date is some(last) and last >= date) { @last_date = date }
}

pub type Objection = not_announced | not_latest(Revision) | not_lower | right_was_withdrawn

// Says why a withdrawal can't be made, or returns none if it can.
pub fn Revisions.objection_to(self, withdrawal: Withdrawal) -> Objection? {
  latest = @latest.get(withdrawal.source) else return :not_announced
  if latest != withdrawal.wrong { return :not_latest(latest) }
  if withdrawal.right >= withdrawal.wrong { return :not_lower }
  if @withdrawn.has(withdrawal.right_input()) { return :right_was_withdrawn }
  none
}

pub fn Revisions.withdraw(edit self, withdrawal: Withdrawal) {
  proved require @objection_to(withdrawal) is none

  @latest[withdrawal.source] = withdrawal.right
  @withdrawn[withdrawal.wrong_input()] = withdrawal.right
}

pub fn Revisions.missing(self, needs: [Source]) -> List<Source> {
  claim every source: Source {
    result.has(source) == (needs.has(source) and not @latest.has(source))
  }

  needs.filter(source => not @latest.has(source))
}

pub fn Revisions.has_all(self, needs: [Source]) -> Bool { needs.all(source => @latest.has(source)) }

// Returns the latest revision of each of these.
pub fn Revisions.inputs_for(self, needs: [Source]) -> List<Input> {
  require @has_all(needs)

  needs.map(source => Input { source, revision: @latest[source] })
}

pub fn Revisions.are_latest(self, inputs: [Input]) -> Bool {
  inputs.all(input => @latest.get(input.source) == input.revision)
}

// Returns whether these inputs are the latest revisions of exactly what's needed.
pub fn Revisions.are_latest_of(self, inputs: [Input], needs: [Source]) -> Bool {
  inputs.size == needs.size
    and (every i in 0..needs.size { inputs[i].source == needs[i] })
    and @are_latest(inputs)
}

// A way in which a run's inputs aren't those that it would have now. Together they say just what
// its period needs, and the latest revision or absence of all that it needs or that the run used.
pub type Difference =
  | unneeded(Source)
  | revised(used: Input, latest: Revision)
  | needed(source: Source, latest: Revision?)

pub Difference is Bytes

pub Difference is Shown {
  fn text(self) -> Text {
    match self {
      :unneeded(source) => "{source} is no longer needed"
      :revised(used, latest) => "{used.source} went from revision {used.revision} to {latest}"
      :needed(source, _) => "{source} is now needed too"
    }
  }
}

pub spec fn Revisions.has_difference(
  self,
  difference: Difference,
  inputs: [Input],
  needs: [Source],
) -> Bool {
  match difference {
    :unneeded(source) => inputs.any(input => input.source == source) and not needs.has(source)
    :revised(used, latest) =>
      inputs.has(used) and @latest.get(used.source) == latest and latest != used.revision
    :needed(source, latest) => {
      needs.has(source)
        and not inputs.any(input => input.source == source)
        and @latest.get(source) == latest
    }
  }
}

pub fn Revisions.differences(self, inputs: [Input], needs: [Source]) -> Set<Difference> {
  claim every difference: Difference {
    result.has(difference) == @has_difference(difference, inputs, needs)
  }

  needed = Set.of(needs)
  used = Set.of(inputs.map(input => input.source))
  var found = Set<Difference>()
  for index, input in inputs {
    invariant every difference: Difference {
      found.has(difference)
        == (difference is not :needed(_, _) and @has_difference(difference, inputs[..index], needs))
    }

    latest = @latest.get(input.source) else panic("a run only uses what has arrived")
    if not needed.has(input.source) { found.add(:unneeded(input.source)) }
    if latest != input.revision { found.add(:revised(input, latest)) }
  }

  for index, source in needs {
    invariant every difference: Difference {
      found.has(difference) == @has_difference(
        difference,
        inputs,
        if difference is :needed(_, _) { needs[..index] } else { needs },
      )
    }

    if not used.has(source) { found.add(:needed(source, @latest.get(source))) }
  }

  found
}
