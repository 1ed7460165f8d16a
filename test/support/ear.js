// Runs on the audio thread, and hears every sample of each ear. Asked, it sums up what it has heard
// since it was last asked.
registerProcessor("ear", class extends AudioWorkletProcessor {
  peak = 0;
  energy = 0;
  count = 0;
  sounding = 0;

  constructor() {
    super();
    this.port.onmessage = () => {
      const rms = Math.sqrt(this.energy / this.count);
      this.port.postMessage([this.peak, rms, this.sounding / 2 / sampleRate]);
      this.peak = this.energy = this.count = this.sounding = 0;
    };
  }

  process([ears]) {
    for (const samples of ears) {
      for (const sample of samples) {
        this.peak = Math.max(this.peak, Math.abs(sample));
        this.energy += sample * sample;
        this.count++;
        if (sample !== 0) this.sounding++;
      }
    }
    return true;
  }
});
