// Runs in the page, and gives it an AudioContext that renders to memory and not to a loudspeaker.
// The nodes and the mixing are Chromium's own. Like the strictest browsers, it starts suspended,
// and its clock stands still until it's resumed.
window.AudioContext = class extends OfflineAudioContext {
  #resumedAt = null

  constructor() {
    super({ numberOfChannels: 2, sampleRate: 44100, length: 10 * 44100 })
    window.record = () => this.#record()
  }

  get state() {
    return this.#resumedAt === null ? "suspended" : "running"
  }

  get currentTime() {
    return this.#resumedAt === null ? 0 : (performance.now() - this.#resumedAt) / 1000
  }

  async resume() {
    this.#resumedAt ??= performance.now()
  }

  // What each ear has heard so far, as 32-bit floats in base64.
  async #record() {
    const count = Math.floor(this.currentTime * this.sampleRate)
    const sound = await this.startRendering()
    return [0, 1].map((ear) => {
      const bytes = new Uint8Array(sound.getChannelData(ear).slice(0, count).buffer)
      return btoa(Array.from(bytes, (byte) => String.fromCharCode(byte)).join(""))
    })
  }
}
