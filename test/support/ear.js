// Runs on the audio thread, and hears every sample of each ear. Asked, it sums up what it has heard
// since it was last asked.
registerProcessor("ear", class extends AudioWorkletProcessor {
  peak = 0;
  energy = 0;
  count = 0;

  constructor() {
    super();
    this.port.onmessage = () => {
      this.port.postMessage({ peak: this.peak, rms: Math.sqrt(this.energy / this.count) });
      this.peak = this.energy = this.count = 0;
    };
  }

  process([ears]) {
    for (const samples of ears) {
      for (const sample of samples) {
        this.peak = Math.max(this.peak, Math.abs(sample));
        this.energy += sample * sample;
        this.count++;
      }
    }
    return true;
  }
});
