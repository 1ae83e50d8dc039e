// Trial batches, in which every error happens at once.

import random

import ./problem { Problem }
import ./variation { Source }

// An estimate tries at most this many batches, which are numbered from 0.
export const max_batches = 1_000_000

// How likely each setting from -1 to 1 is.
pub type Spread =
  // All are equally likely.
  | even
  // They're normal, with a standard deviation of 1/3, and draws outside the range are discarded.
  | bell

// One trial batch. It has the same luck with any design, and with errors of any size.
pub data Batch { number: Int, seed: Int, spread: Spread }

pub fn Batch.validate(self) fails Problem {
  if not 0 <= @number < max_batches { fail :bad_batch_number(@number) }
}

// Returns how far this error goes in this batch, from -1 at its thinnest to 1 at its thickest.
pub fn Batch.setting(self, source: Source) -> F64 {
  claim -1.0 <= result <= 1.0

  var rng = @generator(source)
  match @spread {
    :even => 2.0 * rng.float() - 1.0
    :bell => draw_bell(edit rng)
  }
}

// Each error has its own generator, so that neither another layer nor a discarded draw shifts it.
fn Batch.generator(self, source: Source) -> random.Rng {
  var seeds = random.stream(@seed, @number)
  (layer_seed, material_seed) = (seeds.next(), seeds.next())
  match source {
    :layer(at) => random.stream(layer_seed, at)
    :material(at) => random.stream(material_seed, at)
  }
}

fn draw_bell(edit rng: random.Rng) -> F64 {
  loop {
    setting = rng.normal() / 3.0
    if -1.0 <= setting <= 1.0 { return setting }
  }
}

// A batch that's tried again with one error's setting at 0, and the others' unchanged.
pub data Rerun { batch: Batch, without: Source }

pub fn Rerun.setting(self, source: Source) -> F64 {
  claim -1.0 <= result <= 1.0

  if source == @without { 0.0 } else { @batch.setting(source) }
}

// The trial batches that an estimate is made from.
pub data Plan {
  // How many to try, from 1 to max_batches.
  batches: Int,
  seed: Int,
  spread: Spread,
}

pub fn Plan.validate(self) fails Problem {
  if not 1 <= @batches <= max_batches { fail :bad_batch_count(@batches) }
}

pub fn Plan.batch(self, number: Int) -> Batch {
  claim result.number == number and result.seed == @seed and result.spread == @spread

  Batch { number, seed: @seed, spread: @spread }
}
