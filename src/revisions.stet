// The latest revision that has been announced of each feed's figures for each date.
import bytes { Bytes }
import time { Date }

pub type Revision = Int where it >= 0, "can't be negative"

// One feed's figures for one business date.
pub data Source { feed: Text, date: Date }

// One revision of those figures.
pub data Input { source: Source, revision: Revision }

// Takes back a revision that was announced by mistake, and puts a lower one in its place.
pub data Withdrawal { source: Source, wrong: Revision, right: Revision }

pub fn Withdrawal.wrong_input(self) -> Input { Input { source: @source, revision: @wrong } }
pub fn Withdrawal.right_input(self) -> Input { Input { source: @source, revision: @right } }

pub Source is Bytes
pub Input is Bytes
pub Withdrawal is Bytes

pub Source is Shown {
  fn text(self) -> Text { "{@feed} {@date}" }
}

pub Input is Shown {
  fn text(self) -> Text { "{@source} revision {@revision}" }
}

pub type Revisions {
  pub readonly latest: Map<Source, Revision> = Map(),
  pub readonly last_date: Date? = none,  // The latest date that any feed has arrived for.
  pub readonly withdrawn: Map<Input, Revision> = Map(),  // Each has the revision that replaced it.
}
  claim every input, _ in @withdrawn {
    @latest.get(input.source) is some(revision) and revision != input.revision
  }
  claim every source, _ in @latest { @last_date is some(last) and source.date <= last }

pub fn Revisions.new() -> Revisions { Revisions {} }

// Returns false for a revision that has been withdrawn, or that's no higher than the latest.
pub fn Revisions.is_new(self, input: Input) -> Bool {
  known = @latest.get(input.source) else return true
  input.revision > known and not @withdrawn.has(input)
}

pub fn Revisions.record(edit self, input: Input) {
  require @is_new(input)

  @latest[input.source] = input.revision
  date = input.source.date
  if not (@last_date is some(last) and last >= date) { @last_date = date }
}

pub type Objection = not_announced | not_latest(Revision) | not_lower | right_was_withdrawn

// Says why a withdrawal can't be made, or returns none if it can.
pub fn Revisions.objection_to(self, withdrawal: Withdrawal) -> Objection? {
  latest = @latest.get(withdrawal.source) else return :not_announced
  if latest != withdrawal.wrong { return :not_latest(latest) }
  if withdrawal.right >= withdrawal.wrong { return :not_lower }
  if @withdrawn.has(withdrawal.right_input()) { return :right_was_withdrawn }
  none
}

pub fn Revisions.withdraw(edit self, withdrawal: Withdrawal) {
  proved require @objection_to(withdrawal) is none

  @latest[withdrawal.source] = withdrawal.right
  @withdrawn[withdrawal.wrong_input()] = withdrawal.right
}

pub fn Revisions.missing(self, needs: [Source]) -> List<Source> {
  claim every source: Source {
    result.has(source) == (needs.has(source) and not @latest.has(source))
  }

  needs.filter(source => not @latest.has(source))
}

pub fn Revisions.has_all(self, needs: [Source]) -> Bool { needs.all(source => @latest.has(source)) }

// Returns the latest revision of each of these.
pub fn Revisions.inputs_for(self, needs: [Source]) -> List<Input> {
  require @has_all(needs)

  needs.map(source => Input { source, revision: @latest[source] })
}

pub fn Revisions.are_latest(self, inputs: [Input]) -> Bool {
  inputs.all(input => @latest.get(input.source) == input.revision)
}

// Returns whether these inputs are the latest revisions of exactly what's needed.
pub fn Revisions.are_latest_of(self, inputs: [Input], needs: [Source]) -> Bool {
  inputs.size == needs.size
    and (every i in 0..needs.size { inputs[i].source == needs[i] })
    and @are_latest(inputs)
}

// What a period needed at one moment, with the revisions that were then the latest of those sources
// and of the ones that a run had used. A source that hadn't arrived has no revision.
pub data Snapshot { needs: List<Source>, latest: Map<Source, Revision> }

pub fn Revisions.snapshot(self, used: [Input], needs: [Source]) -> Snapshot {
  claim @are_as_in(result, used, needs)

  var latest = Map<Source, Revision>()
  for source in needs + used.map(input => input.source) {
    if @latest.get(source) is some(revision) { latest[source] = revision }
  }

  Snapshot { needs, latest }
}

// Returns whether a snapshot that was taken now would be the same.
pub fn Revisions.are_as_in(self, snapshot: Snapshot, used: [Input], needs: [Source]) -> Bool {
  snapshot.needs == needs
    and needs.all(source => snapshot.latest.get(source) == @latest.get(source))
    and used.all(input => snapshot.latest.get(input.source) == @latest.get(input.source))
}
