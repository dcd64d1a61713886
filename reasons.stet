// The reasons that the library gives for refusing a call.
//
// Each gives its `words` twice, by an export for Rust and by a line for Shown, and the two can't be
// merged. With only the line for Shown, Rust would ask the library for the words whenever it
// printed a reason, and a gateway with no spare memory would die of that. With the export too, Rust
// prints the case's name. test/hosts.sh checks that it still does.

// Why a reading can't be represented at a scale.
pub type Misfit =
  // It would need more than a signed 64-bit integer.
  | too_large
  // It has digits below the scale's unit, so it would have to be rounded.
  | too_precise

fn Misfit.words(self) -> Text {
  match self {
    :too_large => "the reading is too large for the scale"
    :too_precise => "the reading would have to be rounded to fit the scale"
  }
}

// Returns the reason in words, which needs spare memory. Rust prints its name, which needs none.
export fn Misfit.text(self) -> Text { @words() }

Misfit is Shown {
  fn text(self) -> Text { @words() }
}

// Why a reading was left out of a channel's totals.
pub type Refusal =
  // Its exponent is outside the channel's declared range.
  | exponent_out_of_range
  // It would need more than a signed 64-bit integer at the channel's scale.
  | too_large
  // It has digits below the channel's unit, so it would have to be rounded.
  | too_precise
  // The channel already holds 2^63 - 1 readings, and can't count another.
  | channel_full

fn Refusal.words(self) -> Text {
  match self {
    :exponent_out_of_range => "the exponent is outside the channel's declared range"
    :too_large => "the reading is too large for the channel's scale"
    :too_precise => "the reading would have to be rounded to fit the channel's scale"
    :channel_full => "the channel can't count any more readings"
  }
}

// Returns the reason in words, which needs spare memory. Rust prints its name, which needs none.
export fn Refusal.text(self) -> Text { @words() }

Refusal is Shown {
  fn text(self) -> Text { @words() }
}

// Why a period wasn't closed.
pub type CloseError =
  // The number is neither the open period's nor that of the period that was closed last.
  | wrong_period
  // The open period is number 2^63 - 1, so no other could follow it.
  | final_period

fn CloseError.words(self) -> Text {
  match self {
    :wrong_period => "that period is neither the open one nor the one that was closed last"
    :final_period => "the channel can't number any more periods"
  }
}

// Returns the reason in words, which needs spare memory. Rust prints its name, which needs none.
export fn CloseError.text(self) -> Text { @words() }

CloseError is Shown {
  fn text(self) -> Text { @words() }
}

// Why a channel's scale wasn't changed. It's the first of these that applies.
pub type ScaleError =
  // The scale is a higher number than the channel's.
  | coarser
  // No reading in the channel's range but zero could fit the scale, as it's 19 or more below the
  // lowest exponent, or as far above the highest.
  | nothing_fits
  // In the new unit, the running sum could pass a signed 128-bit integer before the channel is
  // full.
  | total_too_large
  // In the new unit, a reading of the open period would need more than a signed 64-bit integer.
  // It's no obstacle once that period is closed.
  | reading_too_large

fn ScaleError.words(self) -> Text {
  match self {
    :coarser => "that scale is coarser than the channel's"
    :nothing_fits => "no reading in the channel's range but zero could fit that scale"
    :total_too_large => "the channel's running total is too large for that scale"
    :reading_too_large => "a reading in the open period is too large for that scale"
  }
}

// Returns the reason in words, which needs spare memory. Rust prints its name, which needs none.
export fn ScaleError.text(self) -> Text { @words() }

ScaleError is Shown {
  fn text(self) -> Text { @words() }
}

// Why bytes weren't restored. It's the first of these that applies.
pub type RestoreError =
  // Their length or their checksum is wrong.
  | damaged
  // They're intact, but in a format that this library doesn't know.
  | unknown_version
  // Their figures contradict each other.
  | inconsistent

fn RestoreError.words(self) -> Text {
  match self {
    :damaged => "the save is damaged"
    :unknown_version => "the save has an unknown format version"
    :inconsistent => "the save's figures contradict each other"
  }
}

// Returns the reason in words, which needs spare memory. Rust prints its name, which needs none.
export fn RestoreError.text(self) -> Text { @words() }

RestoreError is Shown {
  fn text(self) -> Text { @words() }
}
