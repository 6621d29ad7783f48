// The latest revision that has been announced of each feed's figures for each date.
import bytes { Bytes }
import time { Date }

pub type Revision = Int where it >= 0, "can't be negative"

// One feed's figures for one business date.
pub data Source { feed: Text, date: Date }

// One revision of those figures.
pub data Input { source: Source, revision: Revision }

pub Source is Bytes
pub Input is Bytes

pub Source is Shown {
  fn text(self) -> Text { "{@feed} {@date}" }
}

pub Input is Shown {
  fn text(self) -> Text { "{@source} revision {@revision}" }
}

pub type Revisions {
  pub readonly latest: Map<Source, Revision> = Map(),
  pub readonly last_date: Date? = none,  // The latest date that any feed has arrived for.
}
  claim every source, _ in @latest { @last_date is some(last) and source.date <= last }

pub fn Revisions.new() -> Revisions { Revisions {} }

// Returns false for a revision that has been heard before, or that a later one has overtaken.
pub fn Revisions.is_new(self, input: Input) -> Bool {
  known = @latest.get(input.source) else return true
  input.revision > known
}

pub fn Revisions.record(edit self, input: Input) {
  require @is_new(input)

  @latest[input.source] = input.revision
  date = input.source.date
  if not (@last_date is some(last) and last >= date) { @last_date = date }
}

pub fn Revisions.missing(self, needs: [Source]) -> List<Source> {
  claim every source: Source {
    result.has(source) == (needs.has(source) and not @latest.has(source))
  }

  needs.filter(source => not @latest.has(source))
}

pub fn Revisions.has_all(self, needs: [Source]) -> Bool { needs.all(source => @latest.has(source)) }

// Returns the latest revision of each of these.
pub fn Revisions.inputs_for(self, needs: [Source]) -> List<Input> {
  require @has_all(needs)

  needs.map(source => Input { source, revision: @latest[source] })
}

pub fn Revisions.are_latest(self, inputs: [Input]) -> Bool {
  inputs.all(input => @latest.get(input.source) == input.revision)
}

// Returns whether these inputs are the latest revisions of exactly what's needed.
pub fn Revisions.are_latest_of(self, inputs: [Input], needs: [Source]) -> Bool {
  inputs.size == needs.size
    and (every i in 0..needs.size { inputs[i].source == needs[i] })
    and @are_latest(inputs)
}
