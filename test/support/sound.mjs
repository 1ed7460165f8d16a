// Measures sound, whether it reached the speaker or was saved.
import { expect } from "./chromium.mjs";

// The RMS of a whole ride at seed 1927.
export const rideRms = 0.0745;

// The samples of one ear between two milliseconds, at 32,000 a second.
export const between = (ear, from, to = Infinity) => ear.slice(32 * from, 32 * to);

export const peakOf = (samples) => samples.reduce((most, it) => Math.max(most, Math.abs(it)), 0);

// The mean square of both ears, in each stretch of this many milliseconds.
export function powersOf(ears, milliseconds) {
  return Array.from({ length: Math.floor(ears[0].length / (32 * milliseconds)) }, (_, i) => {
    const from = milliseconds * i;
    const samples = ears.flatMap((ear) => [...between(ear, from, from + milliseconds)]);
    return samples.reduce((sum, sample) => sum + sample * sample, 0) / samples.length;
  });
}

export const rmsOf = (powers) => Math.sqrt(powers.reduce((sum, it) => sum + it) / powers.length);

export function expectAsLoud(what, powers, wanted) {
  const rms = rmsOf(powers);
  const decibels = 20 * Math.log10(rms / wanted);
  const said = `${what} has an RMS of ${rms.toFixed(5)}, within 0.5 dB of ${wanted.toFixed(5)}`;
  expect(said, Math.abs(decibels) <= 0.5);
}
