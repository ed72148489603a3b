// Runs in the page before its own code, and records what it plays and what it shows.
//
// The sound comes from the browser's real Web Audio, but is rendered offline a frame at a time,
// and the page's frames are counted off in step with it. So a busy machine changes nothing.
(() => {
  // This isn't the page's own rate, so that its sounds are resampled as they are on most devices.
  const rate = 48000;
  const frameMs = 16;
  const longestMs = 30000;

  // A real timestamp is always a little out of date.
  const staleMs = 40;

  let now = 1000;
  let isHidden = false;
  let context = null;
  let lastRequest = 0;
  const requests = new Map();
  const frames = [];

  performance.now = () => now;
  window.requestAnimationFrame = draw => (requests.set(++lastRequest, draw), lastRequest);
  window.cancelAnimationFrame = request => requests.delete(request);
  Object.defineProperty(document, "hidden", { get: () => isHidden });
  Object.defineProperty(document, "visibilityState", { get: () => (isHidden ? "hidden" : "visible") });

  // Like a real context that's made without permission, this one's clock stands still until it's resumed.
  window.AudioContext = class extends OfflineAudioContext {
    startedAt = null;
    renderedMs = 0;

    // This is ahead of what's been rendered while the page is being held up.
    clockMs = 0;
    callsPutOff = [];

    constructor() {
      super(1, (longestMs * rate) / 1000, rate);
      if (context) throw new Error("the page made a second AudioContext");
      context = this;
    }

    get state() { return this.startedAt === null ? "suspended" : "running"; }

    get currentTime() {
      mayHoldUp("currentTime");
      return this.clockMs / 1000;
    }

    async resume() {
      if (studio.refusesSound) throw new DOMException("Sound isn't allowed", "NotAllowedError");
      this.startedAt ??= now;
    }

    getOutputTimestamp() {
      const contextTime = (this.clockMs - studio.latencyMs - staleMs) / 1000;
      return { contextTime, performanceTime: now - staleMs };
    }

    goOn() {
      if (this.rendered) super.resume();
      else this.rendered = this.startRendering();
    }

    async renderFrame() {
      for (const [ms, call] of this.callsPutOff.splice(0)) {
        await this.renderTo(ms);
        call();
      }

      await this.renderTo((this.clockMs += frameMs));
    }

    async renderTo(ms) {
      if (ms === this.renderedMs) return;
      this.renderedMs = ms;

      // A pause is rounded up to a whole block of samples, and 8 ms is three of those.
      const paused = this.suspend((ms - 1) / 1000);
      this.goOn();
      await paused;
      if (Math.round(super.currentTime * 1000) !== ms) throw new Error("the clocks parted");
    }
  };

  // The page can be held up just before any call of Web Audio. Nothing can be rendered until its
  // code returns, so the clocks jump, and its later calls are put off until the sound gets there.
  function mayHoldUp(name) {
    if (!studio.holdUps) return;
    const call = `${name} ${studio.calls.filter(it => it.startsWith(`${name} `)).length + 1}`;
    const ms = 8 * Math.ceil((studio.holdUps[call] ?? 0) / 8);
    studio.calls.push(call);
    now += ms;
    context.clockMs += ms;
  }

  for (const { prototype } of [AudioNode, AudioScheduledSourceNode, AudioBufferSourceNode, AudioParam]) {
    for (const [name, member] of Object.entries(Object.getOwnPropertyDescriptors(prototype))) {
      const part = member.set ? "set" : "value";
      const real = member[part];
      if (typeof real !== "function" || name === "constructor") continue;
      member[part] = function (...rest) {
        mayHoldUp(`${this.constructor.name}.${name}`);
        if (context.clockMs === context.renderedMs) return real.apply(this, rest);
        context.callsPutOff.push([context.clockMs, () => real.apply(this, rest)]);
        return name === "connect" ? rest[0] : this;
      };
      Object.defineProperty(prototype, name, member);
    }
  }

  // A source that's been turned down but not stopped can't be heard, and would pile up. This has the
  // time at which each is to stop.
  const sources = new Map();
  const { start, stop } = AudioBufferSourceNode.prototype;
  Object.assign(AudioBufferSourceNode.prototype, {
    start(...rest) {
      if (this.loop) sources.set(this, Infinity);
      start.apply(this, rest);
    },
    stop(when = 0) {
      if (this.loop) sources.set(this, when);
      stop.call(this, when);
    },
  });

  const settle = () => scheduler.postTask(() => {}, { priority: "background" });

  function labeled(label) {
    const control = [...document.querySelectorAll("button, [role=button], input, select")].find(
      it => (it.ariaLabel ?? (it.labels?.[0] ?? it).textContent.trim()) === label,
    );
    if (!control) throw new Error(`nothing is labeled "${label}"`);
    return control;
  }

  function shown() {
    const lamps = {};
    for (const metronome of document.querySelectorAll(".stage [role=img]")) {
      const voice = metronome.ariaLabel.split(", ")[1];
      lamps[voice] = Number(metronome.querySelector(".lamp").getAttribute("opacity"));
    }

    const hand = Number(document.querySelector(".hand").getAttribute("transform").match(/[\d.]+/));
    return { ms: now, lamps, hand };
  }

  // How strongly a pitch sounds in the 40 ms around a sample.
  function strength(samples, middle, hertz) {
    const reach = 0.02 * rate;
    let x = 0, y = 0;
    for (let i = -reach; i < reach; i += 4) {
      const level = (samples[middle + i] ?? 0) * (1 + Math.cos((Math.PI * i) / reach));
      x += level * Math.cos((2 * Math.PI * hertz * i) / rate);
      y += level * Math.sin((2 * Math.PI * hertz * i) / rate);
    }

    return (4 * Math.hypot(x, y)) / reach;
  }

  window.studio = {
    // How long sound takes to get from the context to the ear.
    latencyMs: 0,
    refusesSound: false,
    loopCount: () => [...sources.values()].filter(when => when >= context.clockMs / 1000 + 1).length,

    // While this is set, calls are listed, as in "GainNode.connect 2" for the second of its kind.
    // It says how many milliseconds the page is held up for, before some of them.
    holdUps: null,
    calls: [],

    async wait(ms) {
      for (const end = now + ms; now < end; ) {
        if (context?.state === "running") await context.renderFrame();
        now += frameMs;
        if (isHidden) continue;
        const due = [...requests.values()];
        requests.clear();
        const began = now;
        for (const draw of due) draw(began);
        await settle();

        // A frame that was held up may show any moment from its start to its end, so it can't be dated.
        if (now === began && document.querySelector(".hand")) frames.push(shown());
      }

      return now;
    },

    async click(label) {
      labeled(label).dispatchEvent(new MouseEvent("click", { bubbles: true }));
      await settle();
      return now;
    },

    use(label, value) {
      const control = labeled(label);
      control.focus();
      if (value === null) return control.click();
      control.value = value;
      for (const name of ["input", "change"]) control.dispatchEvent(new Event(name, { bubbles: true }));
    },

    // Turns a picture of the window into a function that gives the bytes of any box's pixels, four
    // for each. The box is in the page's own units.
    async decode(png) {
      const picture = await createImageBitmap(new Blob([Uint8Array.from(atob(png), it => it.charCodeAt(0))]));
      const pen = new OffscreenCanvas(picture.width, picture.height).getContext("2d");
      pen.drawImage(picture, 0, 0);
      const scale = picture.width / innerWidth;
      return ({ x, y, width = 1 / scale, height = 1 / scale }) =>
        pen.getImageData(...[x, y, width, height].map(length => length * scale)).data;
    },

    async setHidden(hidden) {
      isHidden = hidden;
      document.dispatchEvent(new Event("visibilitychange", { bubbles: true }));
      await settle();
      return now;
    },

    // Ends the recording. It has each frame that was shown, and what reached the ear in every
    // other millisecond: the loudest sample, and the strength of each of these pitches.
    async finish(pitches) {
      const moments = [];
      if (!context?.rendered) return { frames, moments };
      context.goOn();
      const samples = (await context.rendered).getChannelData(0);
      for (let ms = 0; ms < context.renderedMs; ms += 2) {
        const at = (ms * rate) / 1000;
        moments.push({
          ms: context.startedAt + ms + studio.latencyMs,
          peak: Math.max(...samples.subarray(at, at + rate / 500).map(Math.abs)),
          strengths: pitches.map(hertz => strength(samples, at, hertz)),
        });
      }

      return { frames, moments };
    },
  };
})();
