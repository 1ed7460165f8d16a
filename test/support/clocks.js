// Runs in the page before its own script. It stops the screen's clock and the speaker's, and lets a
// test move them together, so what's seen and heard is the same however slow the machine is.
//
// `device` has the latencies that the browser should report. The screen shows a frame every `frame`
// milliseconds, and the audio thread reads its messages and makes its samples every `buffer`.
function stopClocks({ device = { baseLatency: 0 }, frame = 16, buffer = 16, seconds }) {
  const painters = new Map();
  let lastPainter = 0;
  window.requestAnimationFrame = (paint) => {
    painters.set(++lastPainter, paint);
    return lastPainter;
  };
  window.cancelAnimationFrame = (id) => painters.delete(id);

  // Lets the page finish whatever it's doing. A timer would take far longer.
  const pause = () => scheduler.postTask(() => {});

  async function showFrame(time) {
    const due = [...painters.values()];
    painters.clear();
    for (const paint of due) paint(time);
    await pause();
  }

  // Each message to the audio thread waits here, and gets one reply once it's delivered.
  const mail = [];
  window.AudioWorkletNode = class extends AudioWorkletNode {
    constructor(...given) {
      super(...given);
      const post = this.port.postMessage.bind(this.port);
      this.port.postMessage = (...message) => {
        mail.push(() => new Promise((resolve) => {
          this.port.addEventListener("message", resolve, { once: true });
          post(...message);
        }));
      };
    }
  };

  async function deliverMail() {
    while (mail.length > 0) {
      await mail.shift()();
      await pause();
    }
  }

  // The page gets a context that plays into a recording, and only when it's told to.
  let audio;
  window.AudioContext = class extends OfflineAudioContext {
    state = "running";
    constructor({ sampleRate }) {
      super(2, seconds * sampleRate, sampleRate);
      audio = Object.assign(this, device);
    }
  };

  let isConnected = false;
  const connect = AudioNode.prototype.connect;
  AudioNode.prototype.connect = function (target, ...rest) {
    if (target instanceof AudioDestinationNode) isConnected = true;
    return connect.call(this, target, ...rest);
  };

  // The milliseconds that have passed, and how many of them the audio thread has made sound for.
  let now = 0;
  let played = 0;
  let recording;
  function playOn() {
    if (recording) audio.resume();
    else recording = audio.startRendering();
  }

  function playFor(milliseconds) {
    // This is rounded up to a whole block of samples, so it asks for a little less.
    const paused = audio.suspend(((played += milliseconds) - 1) / 1000);
    playOn();
    return paused;
  }

  window.clocks = {
    // Says whether the page's sound is ready. The page counts its time from the frame at 0.
    async start() {
      await deliverMail();
      await showFrame(0);
      return isConnected;
    },

    // Lets this many milliseconds pass, and calls `look` with the time of each frame.
    async pass(milliseconds, look = () => {}) {
      for (const end = now + milliseconds; now < end; ) {
        await playFor(buffer);
        for (let frames = buffer / frame; frames > 0; frames--) {
          await showFrame((now += frame));
          look(now);
        }

        await deliverMail();
      }
    },

    // Changes `frame` and `buffer`, so that a dull stretch can be passed quickly.
    setPace(pace) {
      ({ frame, buffer } = pace);
    },

    // The sound plays on, but the page is too busy to show a frame.
    async stallScreen(milliseconds) {
      await playFor(milliseconds);
      now += milliseconds;
    },

    // The frames go on, but the audio thread falls behind, and never makes up the time.
    async stallSound(milliseconds) {
      await showFrame((now += milliseconds));
    },

    // The time, and how much sound has been made by then, in milliseconds.
    read: () => ({ now, played }),

    // Ends the recording, and gives each ear's samples so far.
    async finish() {
      playOn();
      const sound = await recording;
      const length = (played * sound.sampleRate) / 1000;
      return [0, 1].map((ear) => sound.getChannelData(ear).subarray(0, length));
    },
  };
}
